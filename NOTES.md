# Notes

## Open questions
- **Who is a product's owner?** Here it's the team that requested it, so any of that team's scientists may waive it. The other reading is the one scientist who asked, but then nobody could waive once they had left.
- **How are packets numbered?** Here they're one sequence for the whole mission, which never wraps, and the planner says which stretch of it each product has. If the probe's counter wraps, the ground has to extend it before reporting.
- **What is "usable"?** Here a scientist gives each product the percentage of its packets that they need, which is 100 unless they say otherwise.
- **What is a pass's capacity?** Here it's the number of packets that may be resent in it, and all packets count the same.
- **Is a packet that was never heard missing?** Here it is, since a report can't tell a lost packet from one that hasn't been sent yet. So a resend list may ask for a packet that the probe would have sent anyway.
- **Can a report be taken back?** Here it can't, since data may have been erased on its word. A packet that's wrongly reported as good is never asked for again.

## What must always hold
1. A product is cleared for erasing only when it's complete or its owner has waived the rest.
2. Duplicate packets never add to progress.
3. A resend list never includes a packet that was already received intact.
4. A resend list never exceeds the pass's capacity.
5. Data that will be overwritten sooner is asked for first, and no room is left unused while something could still be fetched.
6. A packet that arrived intact is never forgotten, whatever order the reports come in.
7. A scientist never sees or waives another team's products.
