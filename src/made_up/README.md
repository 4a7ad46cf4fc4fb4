# Made-up logs

Tests take their logs from here. Before you add a kind, see whether one of these could take a field.

| To test | Use | In | What it knows to be true |
|-|-|-|-|
| Knots, hollows, rough bark, or any ordinary log | `Tree` | trees.tests | Its center, its radius and its knots |
| The bark beside a kerf or a crack (rule 9) | `Seasoned` | seasoned_logs.tests | Where its sound bark is |
| The rise and wander of flat or split wood (rule 13) | `Even` | even_logs.tests | Its hearts, and each piece's rise |
| Rings that are blocked by an overhang (rule 7) | `Flaw`, `cracked_scan` or `solid_disc` | flawed_trees.tests | |
| The shape between scanned points (rule 8) | `RoughTree` | flawed_trees.tests | |
| A log that once went wrong, point for point | A scan's text | short_scans.tests | |
| A command, with diameters worked out by hand | `octagon` | scan_text.tests | Its width and its middle |
| Code that takes sections, and no scan | `circle` | sections.tests | |

A `Tree` has no limits, so a test builds its own. The others can be a test's parameter, and then the
ranges of their fields say what's drawn. Those of `Seasoned` and `Even` are the ones that README.md
says are tested, which is why they're two types. Don't narrow them.

`text_of` in scan_text.tests writes any of them out for a command to read.

The scripts in test/ take their long logs from test/made_up.py.
