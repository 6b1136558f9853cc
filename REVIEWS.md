# Reviews

## 2027-01-08, at c921840

Two small bugs. I found no wrong bill, no lost data, and no way into another operator's business.

### Bugs

**1. On a new database, the longest list can run for two minutes and fail, and holds up reception.**
- Input: on an empty Postgres 15, contract one operator 2,000 guaranteed rooms of both STD and SEA, for the 366 nights from tomorrow. List one STD booking of 60 nights. Wait up to a minute, until Postgres has gathered statistics by itself (`pg_stats` has rows for room_night). At once, list 500 STD bookings for all 366 nights, and then send the same list with SEA.
- Right answer: 200 within seconds. Both lists are within NOTES.md's limits, and the first takes 6 to 8 s on other databases.
- What it did: the first list took 22 s. The second got 503, "it may have been done", after 121 s, and wasn't saved. Meanwhile the hotel's upgrade of that operator's first booking got 503 after 30 s. Sent again, the list took 14 s.
- I saw it twice, and it depends on timing: a run that began later in the minute took 12 s. With stays of 90 nights the second list took 18 s, and with four bookings of 14 nights in place of the first one it took 29 s.

**2. A late arrival's stay can be extended past 366 nights, and its guests then can't be renamed.**
- Input: on 2027-01-08, with a guaranteed room on each night, list L from 2027-01-06 to 2027-01-13, and record its arrival on 2027-01-08. The operator lists L from 2027-01-08 to 2028-01-09. Correct the arrival to 2027-01-06.
- Right answer: the extension or the correction is refused, since NOTES.md says that a stay spans at most 366 nights. The same extension gets 400 `bad_dates` if its line gives the booked arrival.
- What it did: both got 200, and L takes 368 nights. A line that renames its guests then gets 400 `bad_dates` with the booking's own dates, and 409 `already_arrived` with those that were last sent.

### For the owner to decide
I saw each of these. They follow NOTES.md or README.md, but could hurt someone.
1. **An operator can dodge any no-show charge that it sees before midnight.** Reception marks today's booking a no-show, and the operator cancels it. Marking it again gets 409 `canceled`, and restoring it gets 409 `block_full` until a manager makes room. The booking doesn't show that it was ever a no-show.
2. An operator can cancel a past no-show while its block doesn't have `charge_no_shows`. When a manager then set the term, the invoice was 0.00 and not 100.00.
3. If a charged no-show's night is invoiced and the guests come the next day, reception gets 409 `already_invoiced`. It can't check them in until a manager credits the line.
4. A guarantee that was resold still covers a no-show. With one guaranteed room resold, and then a no-show in the one returnable room, the bill is 0.00.
5. After the cutoff, reception can't take back a mistaken waiver, or a mistaken operator's upgrade out of a returnable room. Both get 409 `block_full`, so the wrong amount stands until a manager makes room.
6. An old list that's sent again restores a booking that was canceled since, if there's room. An operator can also replace the guests' names on a stay that's invoiced, and the old names aren't kept.
7. Released rooms, which the hotel may have sold, are taken back with no warning. An amendment with a smaller `release_days` took five. Undoing an early departure after an operator's upgrade took SEA rooms that the booking had never held.
8. Twenty of reception's requests that wait behind one long list hold up other callers. Another operator's `GET /room-types` took 6.6 s.
9. Ids run across all operators, so each can tell how much business the others have.

### What I tried
All of it went through the built program, on the real clock, so nothing crossed midnight.
- 300 random runs of 150 steps over two copies, half of them with eight callers at once. They made lists, arrivals, no-shows, upgrades, amendments, returns, resales, invoices and credit notes. Each run's blocks and statement matched what I worked out from its bookings and resales. In the runs with one caller, no operator's list changed a past night, and all 519 slips that I took back came out right.
- Odd text in codes, references and names, odd prices, the years 0 to 9999, misspelled fields, and pages of one item.
- Twenty routes with no token, a wrong one, another operator's and too low a role. One Idempotency-Key twelve times at once, and two managers revoking each other.
- Killing the server during the longest list. Nothing was saved, and the retry was done once.
- A year of 45,000 bookings for 15 operators, invoiced by month, credited and billed again. No request took a second.
