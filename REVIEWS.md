# Reviews

## 2027-01-08, at d917ae7

I read all of the code, and drove the server over HTTP on Postgres. I tried voids beside counts, moves, late
deliveries and replacements; swaps, silences and false page counts; odd text, ids and times; strangers, wrong roles
and a removed account; and repeats with one `Idempotency-Key`. I raced three voids with a count and a reading 40 times,
and stopped and restarted the server amid 600 deliveries and their voids. With 5,000 color printers in 50 buildings, a list's
first page took under 0.1 s, paging repeated nothing, and changing their model's types took up to 17 s.

Below, the type is black and rated for 3,000 pages, and "60 at 0" is a level at a page count.

### Bugs
1. **A printer that's back from a long silence is forecast by a pace that's months old, and gets no order in time.**
   - Input: it read 60 at 0, 120 days ago, and was then switched off. Ten days ago it read 60 at 0 again. Each day
     since, it has printed 150 pages and fallen 5 points, and today it reads 10 at 1,500. There are no spares.
   - Right: a raised order. NOTES.md says that a forecast goes by the pace "in the last two to four weeks". It has
     300 pages left, which is 2 days at its present pace, and under 6 at its pace over four whole weeks.
   - Seen: `runs_out_at` is 24 days away, `is_running_out` is false, and there's no need and no order. At 25, with
     five days really left, it was forecast 84 days. If the same printer also reports "60 at 0" on each idle day,
     it's running out from 25 on, and has its order.
2. **A void late delivery can leave cartridges that never existed in the balance.**
   - Input: a count on an empty floor finds 5. A delivery of 5 is recorded there twice, both dated yesterday. The
     first is voided. The same happens if the first is a mistaken 50, and the right 5 is recorded before it's voided.
   - Right: 5 delivered, 5 in cupboards and 0 written off, as if the void one had never been recorded. Rule 15 says
     that a void delivery adds nothing to the balance. Voiding the 50 before recording the 5 does give that.
   - Seen: the void gets 200, and the balance is 10 delivered, 5 in cupboards and 5 written off, with no warning.
     NOTES.md's "Every other delivery keeps as many matches as it had" describes this, but it's at odds with rule 15.
3. **A cartridge that was swapped out uses up a spare when it's put back, if a new one was used in between.**
   - Input: the floor has 3 spares. On eight days in a row a printer reads 75 at 0, 40 at 0 (a swap), 10 at 900,
     100 at 900 (a new one), 70 at 1,800, 40 at 2,700, 10 at 3,600, and 75 at 3,600 (the first one is back).
   - Right: one replacement, and 2 spares. NOTES.md says of a swap, "Until that cartridge is back, only a level 25 above
     its own is a replacement". Nor could a new one read 75 after no pages, so rule 1's exception doesn't cover it.
   - Seen: the last reading answers `"replaced": ["black"]`, and the books have 2 installed and 1 spare.

### For the owner to decide
Each of these follows README.md or NOTES.md, and I saw each. The most harmful come first.
- **A void can reopen an order that has really come, and that order then holds back the next for good.** An order is
  placed for floor 2. Its delivery is recorded on floor 1, then rightly on floor 2, and then the first is voided. The
  order is `placed` again. When the printer has used that cartridge and reads 0, its need is `on_order`, nothing is
  raised and nothing is listed. README.md only warns of this for duplicates and after `too_few_spares`. Should a
  delivery that still stands close it?
- **One replacement can stop a void, even after a count of 0.** 50 are recorded on floor 1 by mistake, and close an
  order. A printer on floor 2 has an untraced replacement, so floor 1 is listed, and is counted at 0, which traces one.
  The void gets 409, "only 49 left". The balance keeps 50 delivered and 49 written off, the order stays `delivered`
  and a second is raised, which is the ticket's own complaint. README.md says that a counted mistake "can still be
  voided", and its last resort is the count that's already done. This is the first open question in NOTES.md.
- **So can a lost move.** A mistaken 1 is moved to another floor, and the move is marked as lost. The void gets 409, and
  there's nothing to move back. If the floor had a real spare too, the void takes that, and leaves 0 there and 1 written off.
- **Correcting a wrong floor by README.md's steps can leave a spare that isn't there.** Floor 2's cartridge is recorded
  on floor 1, and floor 2's printer claims and installs it. Once floor 1 has another, the void succeeds. Floor 1 is
  counted, and the right delivery is recorded with its `arrived_at`. Floor 2 then has 1 on the books, which holds
  back its printer's next order and isn't listed. Should staff be told to count the right cupboard too?
- **A void can take real spares.** After a delivery of 2 and a count of 2, it leaves 0 and an order is raised (the second
  open question). And with 2 real spares, a mistaken 2 dated three minutes ahead, and a count of 2 at once, it leaves
  0 there and 2 written off.
- **An old cartridge that reads as a jump to 70 or more uses a spare,** if it was taken out for a new one and is put back
  later (75, 100, down to 10, then 75 with no pages). So does a cyan at 98 that's out for one reading, 1,000 black pages
  after the last.
- **A printer whose first level is 0 can use a spare with no sign.** After 0 at 0, 90 at 300 and 4 at 2,900, it
  claims the spare that it has already used, gets no order, and no cupboard is listed yet.
- **Two limits that README.md gives:** a count that finds 5 and then its delivery with no `arrived_at` make 10, and one
  page count of 4,294,967,295 has a printer at 90 running out, even after two true counts.
