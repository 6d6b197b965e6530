# Notes

## Open questions
SPEC.md names no jurisdiction, so every period, paper, fee and threshold comes from the registry's rules. These points were decided without the owner.

- **Which challenges count toward the track?** All that link to a decision, even defective ones, since they may be cured or admitted. If the registered ones alone would give another track, the report names that one too.
- **What if two challenges dispute different sums of one charge?** They are taken to overlap, and the larger counts. To have two parts add up, the registry lists them as two charges.
- **What if nothing shows when a decision was delivered?** The challenge is in time if it would be with delivery on the day of issue. Otherwise the appellant is asked for evidence.
- **What are the payments for?** A flat filing fee, and a share of each challenged charge that the rules may demand in advance. The fee doesn't depend on the track, or a defective challenge could raise it and hold up a valid one.

## Rules that must always hold
1. One defective challenge never blocks a valid one in the same filing.
2. When disputed delivery dates give different answers on lateness, the question goes to a judge.
3. Each disputed amount counts once toward the track threshold.
4. A challenge is registered only if it has no defect, and nobody is turned away without a judge.
5. A challenge is registered only against the decision that was in force on the day of filing.
6. Nobody loses a day of their time limit, and no limit ends on a day when the registry is closed.
7. The appellant gets one list, with every defect on it once.
