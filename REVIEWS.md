# Reviews

## 2027-01-08, at c921840

Two small bugs. I found no wrong bill, no lost data, and no way into another operator's business.

### Bugs

**1. On a new database, the longest list can run for two minutes and fail, and holds up reception.**
- Input: on an empty Postgres 15, contract one operator 2,000 guaranteed rooms of both STD and SEA, for the 366 nights from tomorrow. List one STD booking of 60 nights. Wait up to a minute, until Postgres has gathered statistics by itself (`pg_stats` has rows for room_night). At once, list 500 STD bookings for all 366 nights, and then send the same list with SEA.
- Right answer: 200 within seconds. Both lists are within NOTES.md's limits, and the first takes 6 to 8 s on other databases.
- What it did: the first list took 22 s. The second got 503, "it may have been done", after 121 s, and wasn't saved. Meanwhile the hotel's upgrade of that operator's first booking got 503 after 30 s. Sent again, the list took 14 s.
- I saw it twice, and it depends on timing: a run that began later in the minute took 12 s. With stays of 90 nights the second list took 18 s, and with four bookings of 14 nights in place of the first one it took 29 s.

**2. A late arrival's stay can be extended past 366 nights, and its guests then can't be renamed.**
- Input: on 2027-01-08, with a guaranteed room on each night, list L from 2027-01-06 to 2027-01-13, and record its arrival on 2027-01-08. The operator lists L from 2027-01-08 to 2028-01-09. Correct the arrival to 2027-01-06.
- Right answer: the extension or the correction is refused, since NOTES.md says that a stay spans at most 366 nights. The same extension gets 400 `bad_dates` if its line gives the booked arrival.
- What it did: both got 200, and L takes 368 nights. A line that renames its guests then gets 400 `bad_dates` with the booking's own dates, and 409 `already_arrived` with those that were last sent.

### For the owner to decide
I saw each of these. They follow NOTES.md or README.md, but could hurt someone.
1. **An operator can dodge any no-show charge that it sees before midnight.** Reception marks today's booking a no-show, and the operator cancels it. Marking it again gets 409 `canceled`, and restoring it gets 409 `block_full` until a manager makes room. The booking doesn't show that it was ever a no-show.
2. An operator can cancel a past no-show while its block doesn't have `charge_no_shows`. When a manager then set the term, the invoice was 0.00 and not 100.00.
3. If a charged no-show's night is invoiced and the guests come the next day, reception gets 409 `already_invoiced`. It can't check them in until a manager credits the line.
4. A guarantee that was resold still covers a no-show. With one guaranteed room resold, and then a no-show in the one returnable room, the bill is 0.00.
5. After the cutoff, reception can't take back a mistaken waiver, or a mistaken operator's upgrade out of a returnable room. Both get 409 `block_full`, so the wrong amount stands until a manager makes room.
6. An old list that's sent again restores a booking that was canceled since, if there's room. An operator can also replace the guests' names on a stay that's invoiced, and the old names aren't kept.
7. Released rooms, which the hotel may have sold, are taken back with no warning. An amendment with a smaller `release_days` took five. Undoing an early departure after an operator's upgrade took SEA rooms that the booking had never held.
8. Twenty of reception's requests that wait behind one long list hold up other callers. Another operator's `GET /room-types` took 6.6 s.
9. Ids run across all operators, so each can tell how much business the others have.

### What I tried
All of it went through the built program, on the real clock, so nothing crossed midnight.
- 300 random runs of 150 steps over two copies, half of them with eight callers at once. They made lists, arrivals, no-shows, upgrades, amendments, returns, resales, invoices and credit notes. Each run's blocks and statement matched what I worked out from its bookings and resales. In the runs with one caller, no operator's list changed a past night, and all 519 slips that I took back came out right.
- Odd text in codes, references and names, odd prices, the years 0 to 9999, misspelled fields, and pages of one item.
- Twenty routes with no token, a wrong one, another operator's and too low a role. One Idempotency-Key twelve times at once, and two managers revoking each other.
- Killing the server during the longest list. Nothing was saved, and the retry was done once.
- A year of 45,000 bookings for 15 operators, invoiced by month, credited and billed again. No request took a second.

## 2027-01-08, a second review, at 8e9286c

One small bug. I looked where the review above didn't, and found no miscalculated bill, lost data or leak. The code hasn't changed since, so its two bugs are still open. I didn't try them again.

### Bugs

**1. A write that's retried with the same Idempotency-Key after a day is done twice.**
- Input: at noon on 2027-03-01, an operator has 2 guaranteed and 6 returnable STD rooms for 2027-03-10, with `release_days` 5. It returns 2 of them, with `Idempotency-Key: r`. It sends the same request with the same key 23 hours later, and again at 25 hours. I ran this in a scene, on the tests' clock.
- Right answer: 2 rooms released. README.md says that such a write is done once, and neither it nor NOTES.md gives a time limit.
- What it did: 2 were released after the first retry, and 4 after the second. Both got 200. A day may be just what the owner wants, but then callers need to be told.

### For the owner to decide
I saw each of these. None breaks a written rule, but each could hurt someone.
1. **A write ignores optional inputs that are in its query,** though README.md heads that column "Body or query". `POST /invoices/3/credit-notes?first_night=2027-01-07&last_night=2027-01-07`, with the reason in its body, credited all three nights, 300.00 and not 100.00. A credit note can't be undone. `?left_on=` on an arrival was dropped too, and one night was billed as three.
2. **A list can drop a no-show's charge without canceling it.** Reception sent a list that moved last night's no-show to next week, as it might for one that came by mail. It got 200, and the night was billed at 0.00, not 100.00.
3. An operator's cancellation can lower a past night's bill with no change of terms, which NOTES.md's second question leaves out. It canceled a no-show that the block's one guarantee covered. Reception then entered another party who had stayed that night. The invoice was 100.00, and without the cancellation 200.00.
4. An operator needn't wait for a no-show to avoid its charge. On the day of arrival, 14 days after the cutoff, it canceled ten returnable bookings. Closing gap 1 of the first review wouldn't stop that.
5. A resale or an operator's upgrade can't be cut short, only undone whole. Each ran from 29 December to 12 January, and December was invoiced. Undoing either got 409 `already_invoiced`, and moving the guests back got 400 `not_an_upgrade`. So to change January's nights, a manager has to credit December lines that were right.
6. Once reception waives a past no-show, an operator's list that still has that line gets 409 `past_night`, and none of its new bookings is taken. Before the waiver, the same line was accepted.
7. No route undoes a return, and one that's sent twice without a key counts twice. Returning 4 of 10 rooms twice released 8. Raising the block to 14 gave the operator its rooms, but the report still had 8 on sale. It took two amendments to put right, the first with a false guarantee.
8. "ST-1", "ST-1 " and "st-1" are three bookings, even with the same guest and dates. With one checked in and the others marked no-shows, one night was billed at 300.00.
9. A free upgrade from STD to SEA leaves the operator's own unused SEA guarantee on the bill, which came to 250.00. If the guests were put in that very room, it pays for a room that the hotel used, unless reception also records a resale.
10. Nothing stops an older build from starting on today's database, beyond README.md's warning and a line in the log. Through 862691b, an operator canceled a charged no-show from three nights before, and its invoice was 0.00.

### What I tried
- Midnight in Antalya on a running server, in scenes: on an ordinary night, around Europe's clock changes, at New Year and around 29 February. Cutoffs, `past_night`, no-shows, arrivals and invoices all turned on time, as did requests that were waiting for the operator's lock.
- Upgrading one database through the builds of 3e7828f, 79a9ea8, 862691b and today, with random writes going on during each migration. Then pg_dump and pg_restore, and another date style, time zone and default isolation in Postgres. Blocks, bookings, invoices and reports read the same after each. Once everything was credited and billed again, the totals matched what I worked out from the bookings.
- Five years of 122,500 bookings, invoiced by year, credited and billed again. Each year's total matched mine, and no request took a second. Nor did one in a season's work after statistics were gathered on a nearly empty database, in six ways.
- Cutting all of the database's connections 28 times during 600 returns that were retried with keys. Each was done once.
- Eight of the longest lists at once, which took 23 s and didn't hold up reception. A list that took 50 s to upload, whose token was revoked meanwhile, saved nothing.
- An invoice and a credit note of 43,920 lines, in about 5 s each, and both reports for 300 operators.
- Another route's or a made-up `after`, repeated JSON names, other encodings, room types paged in Turkish order, and README.md's examples. A list of four million cancellations gets 500 for its memory, and not 400 `too_long`, but the server carries on.
