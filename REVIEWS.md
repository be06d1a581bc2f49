# Reviews

## 2027-01-08, at d917ae7

I read all of the code, and drove the server over HTTP on Postgres. I tried voids beside counts, moves, late
deliveries and replacements; swaps, silences and false page counts; odd text, ids and times; strangers, wrong roles
and a removed account; and repeats with one `Idempotency-Key`. I raced three voids with a count and a reading 40 times,
and stopped and restarted the server amid 600 deliveries and their voids. With 5,000 color printers in 50 buildings, a list's
first page took under 0.1 s, paging repeated nothing, and changing their model's types took up to 17 s.

Below, the type is black and rated for 3,000 pages, and "60 at 0" is a level at a page count.

### Bugs
1. **A printer that's back from a long silence is forecast by a pace that's months old, and gets no order in time.**
   - Input: it read 60 at 0, 120 days ago, and was then switched off. Ten days ago it read 60 at 0 again. Each day
     since, it has printed 150 pages and fallen 5 points, and today it reads 10 at 1,500. There are no spares.
   - Right: a raised order. NOTES.md says that a forecast goes by the pace "in the last two to four weeks". It has
     300 pages left, which is 2 days at its present pace, and under 6 at its pace over four whole weeks.
   - Seen: `runs_out_at` is 24 days away, `is_running_out` is false, and there's no need and no order. At 25, with
     five days really left, it was forecast 84 days. If the same printer also reports "60 at 0" on each idle day,
     it's running out from 25 on, and has its order.
2. **A void late delivery can leave cartridges that never existed in the balance.**
   - Input: a count on an empty floor finds 5. A delivery of 5 is recorded there twice, both dated yesterday. The
     first is voided. The same happens if the first is a mistaken 50, and the right 5 is recorded before it's voided.
   - Right: 5 delivered, 5 in cupboards and 0 written off, as if the void one had never been recorded. Rule 15 says
     that a void delivery adds nothing to the balance. Voiding the 50 before recording the 5 does give that.
   - Seen: the void gets 200, and the balance is 10 delivered, 5 in cupboards and 5 written off, with no warning.
     NOTES.md's "Every other delivery keeps as many matches as it had" describes this, but it's at odds with rule 15.
3. **A cartridge that was swapped out uses up a spare when it's put back, if a new one was used in between.**
   - Input: the floor has 3 spares. On eight days in a row a printer reads 75 at 0, 40 at 0 (a swap), 10 at 900,
     100 at 900 (a new one), 70 at 1,800, 40 at 2,700, 10 at 3,600, and 75 at 3,600 (the first one is back).
   - Right: one replacement, and 2 spares. NOTES.md says of a swap, "Until that cartridge is back, only a level 25 above
     its own is a replacement". Nor could a new one read 75 after no pages, so rule 1's exception doesn't cover it.
   - Seen: the last reading answers `"replaced": ["black"]`, and the books have 2 installed and 1 spare.

### For the owner to decide
Each of these follows README.md or NOTES.md, and I saw each. The most harmful come first.
- **A void can reopen an order that has really come, and that order then holds back the next for good.** An order is
  placed for floor 2. Its delivery is recorded on floor 1, then rightly on floor 2, and then the first is voided. The
  order is `placed` again. When the printer has used that cartridge and reads 0, its need is `on_order`, nothing is
  raised and nothing is listed. README.md only warns of this for duplicates and after `too_few_spares`. Should a
  delivery that still stands close it?
- **One replacement can stop a void, even after a count of 0.** 50 are recorded on floor 1 by mistake, and close an
  order. A printer on floor 2 has an untraced replacement, so floor 1 is listed, and is counted at 0, which traces one.
  The void gets 409, "only 49 left". The balance keeps 50 delivered and 49 written off, the order stays `delivered`
  and a second is raised, which is the ticket's own complaint. README.md says that a counted mistake "can still be
  voided", and its last resort is the count that's already done. This is the first open question in NOTES.md.
- **So can a lost move.** A mistaken 1 is moved to another floor, and the move is marked as lost. The void gets 409, and
  there's nothing to move back. If the floor had a real spare too, the void takes that, and leaves 0 there and 1 written off.
- **Correcting a wrong floor by README.md's steps can leave a spare that isn't there.** Floor 2's cartridge is recorded
  on floor 1, and floor 2's printer claims and installs it. Once floor 1 has another, the void succeeds. Floor 1 is
  counted, and the right delivery is recorded with its `arrived_at`. Floor 2 then has 1 on the books, which holds
  back its printer's next order and isn't listed. Should staff be told to count the right cupboard too?
- **A void can take real spares.** After a delivery of 2 and a count of 2, it leaves 0 and an order is raised (the second
  open question). And with 2 real spares, a mistaken 2 dated three minutes ahead, and a count of 2 at once, it leaves
  0 there and 2 written off.
- **An old cartridge that reads as a jump to 70 or more uses a spare,** if it was taken out for a new one and is put back
  later (75, 100, down to 10, then 75 with no pages). So does a cyan at 98 that's out for one reading, 1,000 black pages
  after the last.
- **A printer whose first level is 0 can use a spare with no sign.** After 0 at 0, 90 at 300 and 4 at 2,900, it
  claims the spare that it has already used, gets no order, and no cupboard is listed yet.
- **Two limits that README.md gives:** a count that finds 5 and then its delivery with no `arrived_at` make 10, and one
  page count of 4,294,967,295 has a printer at 90 running out, even after two true counts.

## 2027-01-08, a second review, at 452b025

I read the server's code, and drove it over HTTP on Postgres, where the review above didn't.
- I simulated 300 printers for 300 days each, against the toner that they really had. Their gauges moved in steps of 1 to 25,
  and some were shaken, jittered, gave no level or had their counters reset. Nearly every miss was on a gauge with steps of 20 or 25.
- I cut two copies' database connections 204 times amid 1,000 writes that were retried. Each was saved just once.
- I upgraded a database from cec21ac with two copies starting together, and ran cec21ac and f2cae7b on it again. Nothing was lost.
- Nothing was wrong with 200 readings at once, tokens that end while a body is arriving, one key used for another route or by
  another caller, relocation, stranded spares, or pages of one item. With 5,000 printers, all of `/checks` took 6 s to page through.

The type is again black and rated for 3,000 pages, unless it says otherwise.

### Bugs
The first two break the same rules as bugs 1 and 3 above, on inputs that a cure for just those could miss.
1. **A printer that reports regularly, but not daily, is forecast by a pace of over four weeks, and gets no order in time.**
   - Input: it reports every 13 days, and reads 42 at 0, 42 at 0, 42 at 0, and today 12 at 900. There are no spares.
   - Right: a raised order. NOTES.md says that the pace is that of "the last two to four weeks". It has 360 pages left, which
     is 11.2 days at its pace over four whole weeks, and 5.6 over two.
   - Seen: it's forecast 15.6 days, with no need and no order. Without the first reading, it's 10.4 days and has its order.
     One that reports every 6.99 days also gets none, after five readings of 43 at 0 and then 13 at 900.
2. **A swapped-out cartridge uses up a spare when it's put back, though no new one was ever in the printer.**
   - Input: the floor has 3 spares. On five days in a row a printer reads 90 at 0, 20 at 0 (a swap), 66 at 0 (another used
     one), 40 at 780, and 90 at 780 (the first is back).
   - Right: no replacement, and 3 spares. NOTES.md says, "Until that cartridge is back, only a level 25 above its own is a
     replacement". The 66 was 24 lower after no pages, and a new one couldn't read 90 after none.
   - Seen: `"replaced": ["black"]`, 1 installed and 2 spares. With 65 in place of 66 it's right. README.md's proved section
     describes this forgetting, but NOTES.md has no such exception, so the owner may prefer to change the rule.
3. **In a large company, changing a common model's types can time out every time.**
   - Input: 100 buildings have 10 floors each. Each floor has five printers of one color model, and 2 spares of each of its
     four types. 3,000 of those printers read 4 for black. There are 300 other models, each with one printer and its own type,
     and one floor has 5,000 more of each of the four types. After an `analyze` in Postgres, `PUT /models/:id/skus` gives the
     color model a new black type in place of its old one.
   - Right: 200 within a few seconds. With 100 other models and without that floor's stock, it takes 3 s.
   - Seen: 503 after 31 s, and the types don't change. Without that floor's stock it took 28 s. On a similar database, with
     12,000 needs for that model, all ten tries at dropping a type got 503, even from an idle server. Readings that came in
     meanwhile waited up to 28 s. It takes an unusually large company, but no limit rules that out.

### For the owner to decide
I saw each of these, and neither README.md nor NOTES.md rules it out. The most harmful come first.
- **A move that nobody ends holds back an order for good.** The only spare is sent from floor 2 to floor 3. A printer on floor 1
  has read 0 for 29 days, and has no order and no suggested move, and `/checks` is empty. README.md's "three things to do" leave
  out moves. The same goes for a placed order whose cartridge came unrecorded, was found by a count and has been used up.
  Should every printer that's been empty for a day be listed somewhere?
- **A delivery that's dated at midnight is written off whole if its cupboard was counted earlier that day.** An order is raised and
  placed today, and the floor is counted at 0. Then 50 arrive, and are recorded with today's date at 00:00. The answer is an ordinary
  201, but there are 0 spares and 50 written off, and the order stays `placed`. Should the answer say what was written off?
- **A gauge that rounds down to quarters can have every replacement missed.** Three cartridges in turn read 100, 75 after 100
  pages, 50 after 800, 25 after 1,600 and 0 after 2,300, and a fourth reads 100. None is a replacement, since each first step is
  taken for a swap. All 3 spares stay on the books, though their cupboard is listed. In the simulation, one had 1 of 20 counted.
- **A false page count of 0 in a printer's first reading spoils that whole cartridge's forecast.** It reads 90 at 0, next day 90 at
  50,000, and then prints 30 pages a day. It gets an order at 90. At 6, with six days left, it's forecast 125 days and has no
  order. That's the fault that rule 12 mended for later readings, and README.md only warns of a count that's falsely high.
- **Shaking a cartridge withdraws its order.** At 30 pages a day, one goes from 33 at 0 to 3 at 900, and an order is raised. The
  next day it's shaken, and reads 22 at 930. It's forecast 62 days, though even a true 22 would last 22, and the order is withdrawn.
- **A dip of under 25 still brings an order at 90.** A cyan that's rated for 2,000 reads 90 at 0, and three days later 90, 70 and 90
  within minutes, all at 600. Its order is still raised two days later, at 89 at 1,000. Only a fall of 25 or more is undone.
- **A late delivery can leave a spare that isn't there, and isn't listed.** It's for floor 2, and is recorded after its cartridge
  went into a printer on floor 1. Or it's for floor 1, and that printer had claimed floor 2's spare, which is booked as used instead.
  Either way the printer's next need claims the one that's gone.
- **A move that's recorded after a count is counted twice.** Two are carried to floor 2, counted there, and only then recorded as
  sent and arrived. Floor 2 has 4, and 4 are delivered. README.md says that a count stands against "a move that's ended afterward",
  which only holds if it was recorded as sent before the count.
