# Notes

## Open questions
SPEC.md is silent on these. Each says what the program does until the owner decides otherwise.
- **May a member buy a kit twice?** No. A shortlist names each kit once, and a repeat is refused.
- **Who is a vendor?** Someone whom a moderator has made one. Anyone who joins is a member.
- **Are there several currencies?** No. All prices are taken to be in the same one, without shipping.
- **What about tall or L-shaped keys?** A key is an unrotated rectangle. It has a height too, which
  has to match as its width does, or a 1×1 cap would pass for a numpad's 1×2 Enter. An ISO Enter is
  entered as its 1.25×2 body with a row shape of its own, so its overhang isn't tested for overlap.

## What must always hold
1. Every key of my board gets a cap, and one physical cap never covers two keys.
2. A cap is exactly as wide as its key. Its row shape and label are the key's too, unless a
   tolerance that I picked allows the difference.
3. If my shortlisted kits can cover the board, I'm never told that they can't.
4. No cheaper combination of my shortlisted kits would have covered it.
5. A layout whose selected keys overlap is refused.
6. Nobody else can edit my layouts, kits or prices, and only moderators say which substitutions
   are acceptable.
7. What the service said it saved is still there after a crash.
