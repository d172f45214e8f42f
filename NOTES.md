# Notes

## Open questions
- **Do the children of the owner's login count as part of it?** SPEC.md doesn't say. Here they do, since a login that can't run a command is no use. They're still governed like any others.

## What must always hold
1. I can always log in: ordinary processes never take a slot that's reserved for my login.
2. A process can't escape its branch by outliving its parent.
3. A condemned branch gains no new members.
4. Nothing outside a condemned branch is ended.
5. My build isn't ended just for being busy, and a runaway is slowed before it's ended.
6. The governor works when memory has run out: it allocates nothing after it starts, and never runs out of records.
