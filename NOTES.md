# Notes

## Open questions
- **How does the relay know that an exchange succeeded?** SPEC.md doesn't say. Here the description
  lists the exchange's messages, and a run succeeds when they have all arrived. So a message that
  its receiver never answers can't be tested, and the report says so.
- **What is "the same exchange"?** Here it's one whose messages have the same known values, apart
  from the fields that the description marks `varies`, such as nonces.
- **Is a different answer a failure?** Here it is. A program that quietly drops a field after some
  padding hasn't tolerated the padding, even if it carries on.

## Rules that must always hold
1. A message that the relay rewrites is still legal under my description.
2. A rewritten message has the same known values as the one that was sent.
3. My program is blamed for a variation only if it received it and failed, and the same exchange
   succeeded without it.
4. What the relay can't parse reaches the other side byte for byte, and in order.
5. A run has one variation at most, so a finding has one cause.
6. A variation that has a verdict isn't tried again.
