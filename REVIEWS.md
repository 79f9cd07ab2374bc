# Reviews

## 2027-01-07, at e4d4bc5
I ran the built program on Postgres 15, with 4 cores. These found nothing:
- 9,000 random actions, each compared with a separate model of the products, what's owed, the resend list and the uplinks.
- Each role on the routes that are restricted, odd times, names, bodies and cursors, and reused idempotency keys.
- 24 callers racing on two copies, one key sent 20 times at once, stalled uploads, and a server killed during a report.
- 300 changes waiting for the turn, with a read, a new request and a revocation among them.
- An upgrade from the build before handovers, with waived and cleared products and an open uplink.

### Bugs
**1. With many uplinks open, the next pass can't be uplinked.**
- *Input.* Record 10 products of 1,000,000 packets, numbered from 0 to 9,999,999, with every even packet reported good. Add 12 future passes with a capacity of 1,000,000, all before the overwrite time. Uplink them in order, and close none.
- *Right answer.* Each gets 200. README.md says that there's no need to wait for the last pass's reports, that an uplink has 2 minutes, and that each open one of this size adds about 1 s. NOTES.md gives it a 503 only after those 2 minutes.
- *What happened.* The 10th got 503 "it can't be done now" after 8 s (in one run of three, the 9th did). So did three retries, and one after a restart, while `GET /resend-list` still gave that pass's list. The log says "the transaction was idle for too long between statements". It went through only after I closed an earlier uplink, which is final, and gives up awaiting packets that are still on their way.
- It doesn't take the largest uplinks. With 50 such products that each lack every 20th packet, and passes of 50,000, the 50th uplink got the same 503 three times, after under 5 s each, and then succeeded.

**2. A withdrawal that's too large gets a 500, and is told that it may have been done.** This one is minor.
- *Input.* Record 16 products of 1,000,000 packets, numbered from 0 to 15,999,999, with every even packet reported good. Report that whole stretch as good, which is accepted, and withdraw that report.
- *Right answer.* It's withdrawn, or else gets the 503 that NOTES.md says such a withdrawal "always gets".
- *What happened.* After 16 s it got 500 "this needs more than a request's memory limit of 1073741824 bytes: it may have been done, so check before you try again". It hadn't been done.

### For the owner to decide
README.md or NOTES.md names each of these. I tried them, and each can cost a team data.
- **A wrong report can be too large to withdraw.** After bug 2, a product that's really missing half of its packets stays `complete` and `ready` to erase, and no route can put that right.
- **One clearance can keep a wrong report standing.** A mistyped run, 200 to 299,999, was accepted as unmatched. A product that was then recorded in it was complete at once, and was cleared. The withdrawal then got 409, and the next product recorded there was `ready` too, with no packet home. README.md's way out is to report the cleared product's packets as good, though they never came.
- **A team isn't told of a waiver that it inherits.** Team 1 waived a product with 20 packets missing, and its request was handed to team 2. The request is `short`, team 2 is owed nothing, and the resend list is empty, so those packets will be overwritten unless someone looks. It can't be cleared. This is the open question in NOTES.md.
- **A waiver can give up more than its scientist saw.** A product showed 1 packet missing of 100, its report was withdrawn, and then the waiver arrived. It was accepted, and the product was cleared with all 100 missing.
- **A product under very many reports can't be recorded.** With 600 reports of 20,000 runs in its packets, recording it got a 503 after 31 s. Until it's recorded, none of it is asked for.

A lost pass that nobody closes also let less urgent data take all of the next pass, which was the last before an overwrite. The owner has already settled that.
