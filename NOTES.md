# Notes

## Open questions about the spec
- **Can a base or a timing table be revised?** The spec only has patches change a sequence, so
  neither can be. A new base is a new model, and running batches keep the one that they began with.
- **Which commands are sleep-out and display-on?** They're taken to be MIPI DCS's 0x11 and 0x29,
  whatever data follows. So a controller that uses other codes, or that reuses these two for
  registers on a vendor page, can't be described yet.
- **Should a reset, a sleep-in or a display-off late in a sequence be refused?** Each can leave a
  panel dark, but the spec's checks don't mention them, so they're accepted.
- **Do two delays in a row add up?** They don't. The one step right after the command has to be
  long enough by itself, which is the stricter reading.
- **Do several factories share one service?** It's taken to serve one, so every engineer can see
  and patch every batch.

## Rules that must always hold
1. A sequence has exactly one sleep-out and one display-on, and sleep-out comes first.
2. Every delay that the model's timing table requires after a command is there, and is at least as
   long as the table says.
3. A patch is applied whole or not at all, and a refusal names the step that it broke.
4. A batch's sequence is always its model's base with exactly its accepted patches applied in
   order, even if engineers post at the same moment, and from the moment that a patch is accepted.
5. A station never receives a sequence that failed these checks.
6. A station's key fetches its own batch's sequence and does nothing else. Only a signed-in engineer
   changes anything.
