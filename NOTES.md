# Notes

## Open questions
- **Should a waiver say what its scientist saw?** Here it counts from when it gets its turn. So one that's sent while a report is being withdrawn, or from a page that was loaded before, gives up what's missing after the withdrawal. Its reply shows that. To refuse it, a waiver would have to carry the count that it gives up, which would change the API.
- **Is 2 minutes enough for every withdrawal?** It rereads the standing reports that overlap it, and unlike a report it can't be split. One that takes packets from over about 10 products that have each lost every other packet of a million always gets a 503, though the report itself was accepted. Ending that needs a longer limit, or a merged copy of the reports.

## What must always hold
1. A product is cleared for erasing only when it's complete or its owner has waived the rest.
2. Duplicate packets never add to progress.
3. A resend list never includes a packet that was already received intact, which is one that a standing report lists as good.
4. A resend list never exceeds the pass's capacity.
5. Data that will be overwritten sooner is asked for first, and no room is left unused while something could still be fetched.
6. A packet that arrived intact is never forgotten, whatever order the reports come in, unless every report that lists it as good is withdrawn.
7. A scientist never sees or waives another team's products.
8. A clearance is final: the product's waiver and recording can't change afterward.
9. A product has just those of its packets that a standing report lists as good, in any pass. The rest are saved as missing, and its count is the number of those.
10. Once the admin is told that a token is revoked or replaced, nothing more is saved with it, even by a call that had already begun.
11. A change that's waiting for its turn never holds up a read, a new request or a revocation.
12. No new report has over 1,000,000 good packets that match no product. Older reports stand, whatever their size.
13. A cleared product never loses a packet, even if its clearance and a withdrawal come at the same moment.
14. No product is cleared under a waiver that was given before it lost packets to a withdrawal. Nothing else ends a waiver, apart from its team.
15. A report is never deleted, and the only change to one is its withdrawal by an operator, which is final.

## Other rules
- A product's owner is the team that requested it, so any of that team's scientists may waive it.
- Packets are one sequence for the whole mission, which never wraps, and the planner says which stretch of it each product has. If the probe's counter wraps, the ground has to extend it before reporting.
- A product is usable once it has the percentage of its packets that its scientist asked for, which is 100 unless they say otherwise.
- A pass's capacity is the number of packets that may be resent in it, and all packets count the same.
- A packet that was never heard is missing. So a resend list may ask for one that the probe would have sent anyway.
- Ids of requests and products are shared by all teams, so the gaps in a team's own show how many the others have made.
- The next pass is the earliest that hasn't started, and of two that start together, the one that was added first. With none scheduled, the resend list is a 404.
- A resend list is drafted afresh on each call, and the service doesn't remember what was asked for. A packet stays wanted until it's reported as good.
- Products with the same overwrite time go in the order that they were requested, and a product's packets go lowest first. The last product may be cut short to fit.
- A usable product's missing packets are still asked for, until its owner waives them.
- A product that's overwritten by the time that the pass starts is left off the list. It's still owed, and can't be cleared, until it's waived or a late report completes it.
- A packet that's listed as both good and damaged counts as good.
- A withdrawn report's good and damaged packets count nowhere, unless a standing report lists them too. It stays listed, and every report keeps the four counts that it was given.
- Withdrawing a report again changes nothing, and gives the same answer, even if another operator does it.
- A withdrawal that only takes damaged packets from a product doesn't end its waiver, and isn't stopped by its clearance.
- Packets that match no product are kept, and count as soon as a product is recorded with them. Packets also still count for a product that's waived or cleared.
- Two products can't share a packet, even after one is cleared.
- Once a recorded product is waived, its packet numbers can't be corrected until the waiver is withdrawn. Its overwrite time can.
- A waiver names the scientist who gave it. Waiving again changes nothing, even if a teammate does it.
- Waiving an observation that hasn't been recorded gives up all of it. If it's recorded anyway, it's ready to erase at once.
- A report may name any pass, whatever its time or capacity. A pass that has reports can't be canceled, even if they're all withdrawn.
- An account's role and team never change. To move someone, revoke their token and add a new account.
- Changes to products take turns across the whole service, so a report that touches thousands of products delays the others by seconds. A change that isn't done in 30 s, or a report or its withdrawal in 2 minutes, gets a 503. So a report has to be split if it touches over about 200,000 products, or 35 that have lost every other packet of a million.
