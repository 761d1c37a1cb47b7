# Notes

## Open questions about the spec
- **May a ringer cut a note short to start a swap?** The spec says that swaps happen during rests,
  so no: a note is held for its written length. To damp early, write a shorter note and a rest.
- **How is the swap time divided?** Half is for putting a bell down and half for lifting one. So a
  handover, which is one ringer's putting down and the other's lifting, takes a whole swap too.
- **May a bell travel down the table, from neighbor to neighbor?** No. Each bell has one home on the
  table and always goes back there, so at most two people ever ring it.
- **Which notes should go when there aren't enough hands?** The first voice is taken to be the
  melody, and losing one of its notes counts as much as losing three others.

## Rules that must always hold
1. None of my hands is ever asked to hold two bells.
2. A bell is in exactly one place: at its home on the table, or in one hand.
3. Every note is either rung on time, by a hand that has its bell for the whole note, or listed as
   uncovered.
4. I never get less time for a swap or a handover than the director allowed.
5. I only share a bell with someone who stands next to me.
6. My cue list and the animation show the same plan.
