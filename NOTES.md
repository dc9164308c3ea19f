# Notes

## Open questions
None.

## Rules that must always hold
1. A finding that has a qualifying report credits exactly one first reporter, and any other finding credits none. A report doesn't qualify where all of its links are waiting.
2. On each finding, my place in line is when I saved the words that a triager accepted for it, however late they accept them. So nothing that I write later gets an earlier report's place, and a supplement moves no credit until a link counts from it. Nobody with a later place is credited ahead of me, and in a tie the earlier submission wins.
3. No other reporter ever sees what I wrote, including my supplements, or the labels and questions that were written for me.
4. A finding never counts as fixed while a product that it affects has no fix.
5. A finding's disclosure date is never later than one that was promised to any of its reporters.
6. A part's own links, products and fixes change only by a request that names that part. So separating gives it back as it went in, apart from such requests, with the credit and date that follow from its records.
7. Once my token's replacement has been answered, nothing more is saved by the old one, and it's refused even in a request that was still being sent. A read that was already running may finish.
8. Nothing that a reporter has written in a report changes while that report is linked, and a supplement is never changed or removed.
9. A split is made whole or not at all, so a refused one leaves no new finding. One that succeeds leaves none of its reports on the old finding, by any part, and never changes the time that a link counts from or whom it awaits.

## Other rules
### Accounts
- Anyone may sign up as a reporter, even a member of staff, though a staff account can't submit reports. Names aren't checked and needn't be unique, so it's the account's id that says who has the credit.
- Admins are trusted. One who replaces a reporter's token gets the new one, and can act as that reporter.
- One address may sign up 20 times an hour. Each copy of the server counts for itself, and starts again when it's restarted.
- Replacing a token waits for the changes that it has under way, but not for any that come later.
- The first admin's token is always ADMIN_TOKEN, so asking for a new one for account 1 gets 404.
- A token is shown only once, so repeating a sign-up or a new account under its idempotency key gets 409 `already_done`. Any different request under a used key gets 409 `key_reused`.

### Reports
- A report or a supplement is dated by the database's clock, so one that's sent slowly counts from the end of its request. Reports can't be imported with times of their own, unless a migration drops the rule `new_report_is_dated_now`.
- A change that conflicts with others is tried up to 200 times, within its request's 30 s, before it's given up.
- Nothing judges a report's words. A placeholder, visible or not, is for a triager to reject.
- An edit gets `not_open` first, and then `already_complete`. On a linked report, one that would change or clear a field that has text gets 409 `already_linked`, and none of it is applied. Sending the same text again isn't a change.
- A null title gets `already_linked` on a linked report, whatever else was sent, and 400 on any other. Otherwise blank or overlong text gets 400 either way.
- A rejected report keeps its times when it's reinstated. Its reporter needn't wait for that, and can send a new one, which has its own place in line.
- A credit's `counts_at` is the earliest of its links' times, or null, even if its report is rejected or withdrawn. A link's time is the report's `completed_at`, or the `added_at` of the supplement that it counts from. Credits are listed by `counts_at`, nulls last, and then by submission.
- Credit is shown for each report, so a reporter who reports one defect twice has a duplicate of their own.
- Of each finding that their report is linked to, a reporter learns only their own credit, their own links and whether it's fixed. Their standings and links are sorted by what they show, and staff's by the findings' ids.
- Reports' ids count up, so a reporter can tell how many reports came before theirs.

### Links, questions and supplements
- A link holds a report's words as they are when the link is saved, which may not be as a triager read them a moment before.
- Linking with neither `question` nor `counts_from` counts from 0, or gets 409 `choose_text` if the report has supplements. If that part has the link already, any field gets 409 `link_exists`, even a null label.
- Changing a link keeps the fields that are left out. A null label clears it, and setting `question` or `counts_from` clears the other.
- Linking or changing a link gets 404 and `other_part` first, then 400, and then `link_exists` or `choose_text`. It's 400 to send both `question` and `counts_from`, a null for either, a number that the report doesn't have or an unknown field. No body is the same as `{}`.
- Each standing and each credit has that report's `links` to the whole, and only staff are shown their `finding_id`.
- Supplements are numbered from 1. Adding one gets these 409s, in order: `not_open`, `not_complete`, `no_question` if none of the report's links is waiting, and `too_many_supplements`.
- A question can be asked of any report, even one that's closed or has 20 supplements, and so can't answer. Its reporter is shown it and the label as written, even if they quote another's report.
- A supplement belongs to its report, and not to one question. So it answers every question that came before it, as completing the report does, and a link can count from one that was written for another. Sending a question again asks it afresh.
- A link goes on waiting after it's answered, until a triager sets its `counts_from`. A link that has counted can be made to wait again, which takes its place in line away until then.

### Merging and splitting
- Rewording a part changes its own summary, and is answered with the whole.
- Changing or removing a link or a product, and recording or taking back a fix, get `other_part` if only other parts have that link or product, and 404 if none has. The ids are in rising order. Where several parts have the same record, the others keep theirs, which still count for the whole.
- A finding that's already merged has to be separated before it's merged into another.
- A split can move any of a part's reports, or all of them, and each link keeps its label and its question or `counts_from`.
- A split gets 400 first, as for a repeated id, and then 404 if the finding is unknown or none of its parts has one of the reports. It then gets `other_part` if any other part has one of them, even by a waiting link or for a closed report, until it's unlinked there or that part is separated.
- A finding that's split off isn't merged into anything, and keeps no tie to the old one. It gets a copy of the merged whole's products, with no fixes, so a reporter who was told that their flaw was fixed is no longer told so.

### Products, fixes and dates
- Two products' names have to differ by more than case, or spaces at either end.
- A fix stays with the part that it was recorded on, but the reporters of every part are told that it's fixed once the whole is.
- Taking back a fix that only other parts have gets `other_part`, which names just those. If none has a fix and this part doesn't list the product, it names those that list it.
- A promised date can't be before today in UTC, and can be brought forward.
- A finding has the dates of its linked reports even if they're withdrawn, rejected or waiting. Unlinking takes a date off the finding with no warning, and its reporter is still shown the promise.

### Upgrading
- Stop any copy of a build that has no questions before you upgrade. While it serves, it takes every link to count from the report itself, and it won't start again once the database is migrated.
- A copy of a build that takes no lock on a token can still save a change just after that token is replaced.
