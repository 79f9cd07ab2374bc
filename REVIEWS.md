# Reviews

## 2027-01-07, at e4d4bc5
I ran the built program on Postgres 15, with 4 cores. These found nothing:
- 9,000 random actions, each compared with a separate model of the products, what's owed, the resend list and the uplinks.
- Each role on the routes that are restricted, odd times, names, bodies and cursors, and reused idempotency keys.
- 24 callers racing on two copies, one key sent 20 times at once, stalled uploads, and a server killed during a report.
- 300 changes waiting for the turn, with a read, a new request and a revocation among them.
- An upgrade from the build before handovers, with waived and cleared products and an open uplink.

### Bugs
**1. With many uplinks open, the next pass can't be uplinked.**
- *Input.* Record 10 products of 1,000,000 packets, numbered from 0 to 9,999,999, with every even packet reported good. Add 12 future passes with a capacity of 1,000,000, all before the overwrite time. Uplink them in order, and close none.
- *Right answer.* Each gets 200. README.md says that there's no need to wait for the last pass's reports, that an uplink has 2 minutes, and that each open one of this size adds about 1 s. NOTES.md gives it a 503 only after those 2 minutes.
- *What happened.* The 10th got 503 "it can't be done now" after 8 s (in one run of three, the 9th did). So did three retries, and one after a restart, while `GET /resend-list` still gave that pass's list. The log says "the transaction was idle for too long between statements". It went through only after I closed an earlier uplink, which is final, and gives up awaiting packets that are still on their way.
- It doesn't take the largest uplinks. With 50 such products that each lack every 20th packet, and passes of 50,000, the 50th uplink got the same 503 three times, after under 5 s each, and then succeeded.

**2. A withdrawal that's too large gets a 500, and is told that it may have been done.** This one is minor.
- *Input.* Record 16 products of 1,000,000 packets, numbered from 0 to 15,999,999, with every even packet reported good. Report that whole stretch as good, which is accepted, and withdraw that report.
- *Right answer.* It's withdrawn, or else gets the 503 that NOTES.md says such a withdrawal "always gets".
- *What happened.* After 16 s it got 500 "this needs more than a request's memory limit of 1073741824 bytes: it may have been done, so check before you try again". It hadn't been done.

### For the owner to decide
README.md or NOTES.md names each of these. I tried them, and each can cost a team data.
- **A wrong report can be too large to withdraw.** After bug 2, a product that's really missing half of its packets stays `complete` and `ready` to erase, and no route can put that right.
- **One clearance can keep a wrong report standing.** A mistyped run, 200 to 299,999, was accepted as unmatched. A product that was then recorded in it was complete at once, and was cleared. The withdrawal then got 409, and the next product recorded there was `ready` too, with no packet home. README.md's way out is to report the cleared product's packets as good, though they never came.
- **A team isn't told of a waiver that it inherits.** Team 1 waived a product with 20 packets missing, and its request was handed to team 2. The request is `short`, team 2 is owed nothing, and the resend list is empty, so those packets will be overwritten unless someone looks. It can't be cleared. This is the open question in NOTES.md.
- **A waiver can give up more than its scientist saw.** A product showed 1 packet missing of 100, its report was withdrawn, and then the waiver arrived. It was accepted, and the product was cleared with all 100 missing.
- **A product under very many reports can't be recorded.** With 600 reports of 20,000 runs in its packets, recording it got a 503 after 31 s. Until it's recorded, none of it is asked for.

A lost pass that nobody closes also let less urgent data take all of the next pass, which was the last before an overwrite. The owner has already settled that.

## 2027-01-07, a second look, at 60bf7f3
I ran the built program on Postgres 15, with 4 cores, and looked mostly at long missions and at running the service. These found nothing:
- A report and its withdrawal over 100,000 products, all recorded, and reports while 16 callers read the largest resend list.
- A report whose database connection was cut, whose server was frozen or stopped, or whose caller hung up, each retried under its key on another copy. Each counted once.
- Upgrades from the first build and from the one before withdrawals, with three copies starting at once, and then withdrawing an old report of nearly 2^48 packets.
- A dump and a restore, and writes by psql that break the rules, including `truncate`.
- Paging through over 200 teams, and passes that tie or are microseconds apart. Misspelled and repeated fields, and the largest request repeated under its key.

### Bugs
**1. Late in a mission, a report with one dropped digit can't be withdrawn, though it's wrong about just one product.** It ends as the last review's bug 2 does, but it's well inside the documented limits.
- *Input.* Record 800 products of 1,000,000 packets, numbered from 0 to 799,999,999. For each, report every 100th packet (99, 199, …) as damaged and the rest as good. For all but the last, then report the damaged ones as good. So 799 are complete, and product 800 lacks 10,000. Now report 79,999,990 to 799,999,998 as good, which is a slip for 799,999,900, and withdraw that report.
- *Right answer.* 200, and product 800 lacks 10,000 again. README.md says that a withdrawal has enough time for about 200,000 products, and NOTES.md refuses one only if it takes packets from over about 10 that have lost every other packet. This one spans 721 products, and takes 9,999 packets from one.
- *What happened.* After 52 s it got 500 "this needs more than a request's memory limit of 1073741824 bytes", and again on a retry and after a restart. The report still stood, and the resend list asked for just 1 packet. Once that came, the product was `complete`, and **was cleared for erasing with 9,999 packets that never came home.**
- The same slip could be withdrawn earlier in that mission, ever more slowly: in 7 s at 100 products, and in 51 s at 700.

**2. While most of the requested products aren't recorded yet, a report with many runs takes up to minutes, and other changes get a 503 meanwhile.**
- *Input.* Request 20,000 observations, and record the first 4,000, with 1,000 packets each, numbered from 0. Wait 75 s. Send one report with 10,000 good runs of one packet (0, 4, 8, …) and 10,000 damaged ones (2, 6, 10, …), which touches 40 products. Two seconds later, waive product 4,000.
- *Right answer.* The report takes a second or two, and the waiver gets 200. NOTES.md says that even a report which touches thousands of products delays the others by seconds, and that one has to be split only over about 200,000.
- *What happened.* The report took 33 s, and the waiver got 503 after 30 s. A report of just the good runs took 18 s, and its withdrawal 17 s.
- With 150,000 requested and 30,000 recorded, the same report got **503 after 2 minutes**, and its retry took 110 s.
- In both, after I recorded more products, up to half of those requested, and waited again, the same report took under 2 s.

### For the owner to decide
Each of these follows from a rule in NOTES.md. I tried them, and each can cost a team data.
- **A mistyped recording that's cleared keeps another product's packets for good.** Packets 1,000 to 1,099 came home before their product was recorded. Product 1 was recorded with them by mistake, so it was complete at once, and was cleared. Correcting it then got 409 `cleared`. Recording the other team's product as 1,000 to 1,499 got 409 `packets_taken`, so its 400 missing packets weren't asked for, and it can't be recorded whole. A report can be withdrawn, but nothing undoes this.
- **A waiver outlasts the wrong overwrite time that prompted it.** A product was recorded with a past year, and showed as `overwritten`, so its team waived it. The planner corrected the time. It stayed waived and off the resend list, and was cleared with all 100 packets still aboard and none home.
- **An uplink that's saved too early uses up its pass, even if it's empty.** A pass with room for 500 was uplinked with nothing to ask for. A product was then recorded that would be overwritten before the following pass, and no list had it, even after the closure. Adding a second pass at the same time gets around that, but README.md doesn't say so, and nothing keeps the two within the real pass's capacity.
