# Notes

## Open questions
SPEC.md is silent on these. Each says what the service does until the owner decides otherwise.

1. **When is a report complete?** As soon as its reporter has given a product, a description and an impact. The service records that time itself, so the order in which triagers work can't change who is first. Nothing judges the words: a triager rejects a report that's only a placeholder, even if that's invisible characters.
2. **Which reports qualify?** Those that are complete, linked to the finding, and neither withdrawn nor rejected.
3. **Two merged findings affect one product, and only one has a fix for it. Is that product fixed?** Yes, since a merge says that they're the same defect. The fix stays with the finding that it was recorded on, so the other is unfixed again once they're separated. Until then its reporters are told that it's fixed, as are those of a merged-in finding that names no product. The alternative is that each part needs its own fix.
4. **Can a promised disclosure date be put back?** No, only brought forward, so a date that's too early by mistake stays. A promise also still counts after its report is withdrawn or rejected, for as long as the report is linked. Unlinking takes the date off the finding, with no warning, while its reporter is still shown the promise.
5. **Who may become a reporter?** Anyone. Names aren't checked and needn't be unique, so it's the account's id that says who has the credit. So a member of staff can sign up too, and send a complete copy of someone's unfinished report. The alternative is that an admin adds each reporter.
6. **Is a report dated when its request arrives, or when it's saved?** When it's saved, so that the database can refuse any other time. A request that conflicts with another counts from its last try, which on a busy finding can be a second or two later. So a rival who keeps editing their own unfinished reports on that finding can get a report in ahead of one that was sent just before. The alternative is to date it on arrival, by the server's clock.
7. **How much may one reporter store or send?** Up to 1,000 reports, which can be 80 MB, at any rate. Nothing is ever deleted but idempotency keys, which last a day and have no limit. So a stranger who keeps signing up can fill the database. The alternative is a daily allowance for each account.
8. **May an admin act as a reporter?** Yes. Replacing a token gives the admin the new one, with which they can edit that reporter's unfinished reports, or withdraw any for good. The alternative is a way to shut someone out that issues no token.

## Rules that must always hold
1. A finding that has a qualifying report credits exactly one first reporter, and any other finding credits none.
2. Nobody is credited ahead of me if my report was complete before theirs. If they were complete at the same time, the earlier submission wins.
3. No other reporter ever sees what I wrote.
4. A finding never counts as fixed while a product that it affects has no fix.
5. A finding's disclosure date is never later than one that was promised to any of its reporters.
6. A part's own links, products and fixes change only by a request that names that part. So separating gives it back as it went in, apart from such requests, with the credit and date that follow from its records.
7. Nobody gets an earlier report's place in line for something that they wrote later.
8. Someone whose token has been replaced can do nothing more with it, even in a request that they were still sending.
9. Nothing that a reporter has written in a report changes while that report is linked.

## Other rules
- One address may sign up 20 times an hour. Each copy of the server counts for itself, and starts again when it's restarted.
- The first admin's token is always ADMIN_TOKEN, so asking for a new one for account 1 gets 404.
- A staff account can't submit reports, since it can read them all.
- A request that's sent slowly counts from its end.
- Reports can't be imported with times of their own, unless a migration drops the rule `new_report_is_dated_now`.
- An idempotency key lasts a day. A token is shown only once, so repeating a sign-up or a new account under its key gets 409.
- A change that conflicts with others is tried up to 200 times, within its request's 30 s, before it's given up.
- A complete report's text can't be changed. Anything more goes in a new report.
- A null title gets 409 `already_linked` on a linked report, since it would clear it, and 400 on any other. Blank or overlong text gets 400 either way.
- A link holds a report's words as they are when the link is saved, which may not be as a triager read them a moment before.
- A reporter can have 1,000 reports.
- A finding that's already merged has to be separated before it's merged into another.
- Two products' names have to differ by more than case, or spaces at either end.
- A finding that names no product isn't fixed.
- Taking back a fix by the id of a part that doesn't list the product names just the parts that have a fix for it. If none has, it names those that list it.
- A withdrawal is final. A rejected report can't be edited, but a triager can reinstate it, and it keeps its times.
- Credit is shown for each report, so a reporter who reports one defect twice has a duplicate of their own.
- A date is promised on a report, and can't be before today in UTC. A finding has only the dates of the reports that are linked to it now.
- Of each finding that their report is linked to, a reporter learns only their own credit and whether it's fixed. They don't see its id, its summary, its other reporters or a date that was promised to someone else.
- Reports' ids count up, so a reporter can tell how many reports came before theirs.
