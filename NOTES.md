# Notes

## Open questions
- **Who is a product's owner?** Here it's the team that requested it, so any of that team's scientists may waive it. The other reading is the one scientist who asked, but then nobody could waive once they had left.
- **How are packets numbered?** Here they're one sequence for the whole mission, which never wraps, and the planner says which stretch of it each product has. If the probe's counter wraps, the ground has to extend it before reporting.
- **What is "usable"?** Here a scientist gives each product the percentage of its packets that they need, which is 100 unless they say otherwise.
- **What is a pass's capacity?** Here it's the number of packets that may be resent in it, and all packets count the same.
- **Is a packet that was never heard missing?** Here it is, since a report can't tell a lost packet from one that hasn't been sent yet. So a resend list may ask for a packet that the probe would have sent anyway.
- **Can a report be taken back?** Here it can't, since data may have been erased on its word. A packet that's wrongly reported as good is never asked for again.
- **May a team learn how many requests the others have made?** Here ids of requests and products are shared by all teams, so the gaps in a team's own show that. Hiding it needs random ids, which would change the API.
- **How much will be reported?** Nothing limits it, and recording a product, or correcting its overwrite time, rereads every report that overlaps it. That takes over the 30 s that's allowed once they have about 10 million runs in its packets, as 500 of the largest reports would. It then can't be recorded at all. Keeping a merged copy of the reports would end that, and make each report slower.

## What must always hold
1. A product is cleared for erasing only when it's complete or its owner has waived the rest.
2. Duplicate packets never add to progress.
3. A resend list never includes a packet that was already received intact.
4. A resend list never exceeds the pass's capacity.
5. Data that will be overwritten sooner is asked for first, and no room is left unused while something could still be fetched.
6. A packet that arrived intact is never forgotten, whatever order the reports come in.
7. A scientist never sees or waives another team's products.
8. A clearance is final: the product's waiver and recording can't change afterward.
9. What's saved as missing from a product is its packets less all that's been reported good, in any pass, and its count is the number of those.
10. Once the admin is told that a token is revoked or replaced, nothing more is saved with it, even by a call that had already begun.
11. A change that's waiting for its turn never holds up a read, a new request or a revocation.
12. No new report has over 1,000,000 good packets that match no product. Older reports stand, whatever their size.

## Other rules
- The next pass is the earliest that hasn't started, and of two that start together, the one that was added first. With none scheduled, the resend list is a 404.
- A resend list is drafted afresh on each call, and the service doesn't remember what was asked for. A packet stays wanted until it's reported as good.
- Products with the same overwrite time go in the order that they were requested, and a product's packets go lowest first. The last product may be cut short to fit.
- A usable product's missing packets are still asked for, until its owner waives them.
- A product that's overwritten by the time that the pass starts is left off the list. It's still owed, and can't be cleared, until it's waived or a late report completes it.
- A packet that's listed as both good and damaged counts as good.
- Packets that match no product are kept, and count as soon as a product is recorded with them. Packets also still count for a product that's waived or cleared.
- Two products can't share a packet, even after one is cleared.
- Once a recorded product is waived, its packet numbers can't be corrected until the waiver is withdrawn. Its overwrite time can.
- A waiver names the scientist who gave it. Waiving again changes nothing, even if a teammate does it.
- Waiving an observation that hasn't been recorded gives up all of it. If it's recorded anyway, it's ready to erase at once.
- A report may name any pass, whatever its time or capacity. A pass that has reports can't be canceled.
- An account's role and team never change. To move someone, revoke their token and add a new account.
- Changes to products take turns across the whole service, so a report that touches thousands of products delays the others by seconds. A change that isn't done in 30 s, or a report in 2 minutes, gets a 503. So a report has to be split if it touches over about 200,000 products, or 35 that have lost every other packet of a million.
