# Reviews

## 2027-01-07, at cede703 (after splitting was added)
I found one bug, which takes an unusually large finding. I saw no wrong credit or date, no leak between reporters, and no lost data.

### Bug: a large merged finding can't be given its last fix
**Input,** to the program from `stet build`, one request at a time:
1. Add 500 products, and a finding A that affects them all.
2. Fifty times, link a new complete report to A, split it off, and merge the new finding back into A. Call the last of those N.
3. For each product in turn, send `PUT /findings/N/products/:product_id/fix` `{"version": "1"}`.

**Right answer:** 200 each time, and A is then fixed. README.md says that a finding is fixed once each product has a fix, and sets no limit on products or parts.

**What it did:** 499 fixes got 200, and the last got 500, "this needs more CPU time than a request's limit of 250 ms". So did eleven retries, and recording that fix on A instead. The fix wasn't saved, and A stayed unfixed.

The same happened with 100 products and 250 splits, and with 1,000 and 40. With 500 and 40, or 1,000 and 25, it failed on some tries. Once the latter was fixed, a reporter's `POST /reports/:id/withdraw` got that 500 too. It worked with 500 and 30, and with 100 and 50. These sizes will vary with the machine.

### For the owner to decide
README.md or NOTES.md names each of these gaps. I saw each happen, and each could hurt someone.
1. **One part's fix counts for another's.** A and B both affect Kettle, and only A has a fix. As soon as B is merged into A, B's reporter is told that it's fixed, even if the merge was a mistake.
2. **Unlinking drops a promised date with no warning.** The finding then had no date, while the reporter was still shown 2099-01-01.
3. **A split can succeed and leave its report on the old finding.** Ann was linked to two parts of a merged finding, and was split off by the head's id. The reply was a plain 201. She was then first on both findings, and Bo stayed a duplicate. If only another part has the report, it's 409 (NOTES.md, question 1).
4. **A finding that's split off a part gets the other parts' products too,** and so needs fixes for those (NOTES.md, question 2).
5. **With no proxy, a rival can take first credit.** Bo flooded a finding with edits on 16 connections, and sent his completion 0.1 s after Ann's. He was first in 1 of 12 tries.
6. **With no proxy, a stranger can fill the database.** One who had just signed up saved 1,000 reports, with 80 MB of text, in 8 s.
7. **A reporter can be awaited when they can't answer.** After 20 supplements, a new question lists the report under `awaits=reporter`, but an answer gets 409.
8. **One supplement answers every open question.** Ann answered one of two, and her report left `awaits=reporter`, so nothing reminds her of the other.
9. **A placeholder holds a place in line.** A report whose every field was a zero-width space was complete, and once linked it beat a later one.
10. **Triagers aren't protected from two slips.** A report that was rewritten after it was read is linked with its new words, and a question that quotes another reporter is shown as written.
11. **An admin can act as any reporter.** One replaced Ann's token and withdrew her report, which can't be undone.
12. **A finding with thousands of the longest questions can't be read.** It worked with 2,000, and got 500 with 2,800.

### What else I tried, with nothing wrong
- About 9,000 random changes, with splits, merges, questions and fixes, compared with a model of my own.
- Odd ids, dates, filters, JSON and Unicode, versions such as `NULL` and `{}`, and bodies that were sent slowly.
- Another reporter's ids, a replaced token, and repeated, shared and reused idempotency keys.
- 4, 12 and 32 callers splitting, merging and relinking the same findings. None got a 5xx, and the slowest took 5.5 s.
- Killing the server six times while making and retrying 300 splits under their keys. Each was made whole, and once.
- Paging through 10,000 reports, a chain of 500 merges, and one report on 2,048 findings. Once those were merged into one, rejecting that report took 13 s.

## 2027-01-07, at f1dcf39 (a second look, where the review above didn't)
I found one small bug, which takes close timing. I saw no wrong credit or date, no leak between reporters, and no lost data. The code hasn't changed since the review above, so its bug and its gaps are still open.

### Bug: a change that's under way is still saved after its token is replaced
**Input,** to the program from `stet build`:
1. Ann submits a complete report, and it's linked to 20 findings.
2. Someone who has her token sends `POST /reports/:id/withdraw`.
3. 3 ms later, on another connection, an admin sends `POST /accounts/:id/token` for her account, and gets 201.
4. The admin then tries the old token, and gets 401, and reads the report, which is still `open`.

**Right answer:** the withdrawal gets 401, and the report stays open. It would also be right for the withdrawal to be saved before step 3 is answered. Rule 8 of NOTES.md says that someone whose token has been replaced can do nothing more with it, and README.md says so too.

**What it did:** the withdrawal was saved after step 4, and got 200, in 100 of 100 tries. Reinstating the report got 409 `withdrawn`, so Ann's credit is gone for good.

With one link and a delay of 1 ms, it happened in 73 of 100 tries. The change has to be running already, so the window is short. Its reply came up to 3 ms after the replacement's with one link, 15 ms with 20, and 0.7 s with 2,000. The owner may prefer to allow this, and to reword rule 8.

### For the owner to decide
README.md or NOTES.md names these gaps too, and the list above leaves them out. I saw each happen.

13. **Staff can take a reporter's credit.** A member of staff read Ann's incomplete report, signed up as a reporter under the same name as hers, and submitted her description in a complete report. Once she had completed hers and both were linked, the copy was first.
14. **A mistaken rejection can cost first credit for good.** Ann tried to complete her rejected report, and got 409 `not_open`. Bo then submitted his. After hers was reinstated and completed, she was a duplicate.
15. **Any question takes first credit away.** Ann was first, and was asked "How do we spell your name?". Bo was told at once that he was `first`, with no sign that it may not last.
16. **A mistyped promise can't be corrected.** After 2027-01-10 was sent for 2027-10-01, even an admin got 409 `already_promised`. The finding kept the early date after the report was rejected.
17. **An upgrade doesn't stop an old copy from giving wrong credit.** README.md says to stop it first. I left one running that has no questions. It linked a report that had a supplement with no `choose_text`, and so made it first, and it told a waiting reporter that hers was a `duplicate`.
18. **Refused sign-ups use up an address's 20 an hour.** After one good sign-up and 19 with a blank name, a valid one got 429. So one faulty client can keep out everyone who shares its address.

### What else I tried, with nothing wrong
- Upgrading databases that the builds at 7b37d36, 1188155 and 844bff3 had filled. Every finding and report read as before, and an idempotency key still worked.
- A dump and a restore, and a database with another time zone and date style.
- Cutting the database's connections at random during 1,200 changes, each retried under its key. Each was made once, and the log had no report's text and no token. The server recovers from an outage by itself, though `/healthz` says `ok` throughout.
- Nine writes by psql that break the database's rules, including by nulls and `truncate`. Each was refused.
- An admin who queued a new admin account behind a slow request, and was then shut out. Adding it got 401.
- About 70,000 requests from 4, 16 and 32 callers who reject, promise, ask, answer, fix and merge on the same six findings. None got a 5xx or deadlocked, and each finding that was read agreed with itself.
- 200,000 reports on 50,000 findings, a split of a finding with 3,000 reports, and merging and separating one with 1,000 parts. The slowest request that I timed took 0.7 s.
- Bodies that were chunked, cut short or sent after `100 Continue`, edits that aren't objects, another caller's page cursor, an expired key, a changed `ADMIN_TOKEN`, and forging `X-Forwarded-For` to pass the limit on signing up.
