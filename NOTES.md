# Notes

## Open questions
SPEC.md is silent on these. Each says what the program does until the owner decides otherwise.
- **Should sign-up be limited, and may staff remove an account?** Anyone can join, 600 times an hour
  from one address, and each account can store about 60 MB of layouts. So six accounts fill a server
  that has 512 MB, and then nobody can add anything (507). A moderator can only delete their layouts
  one at a time. Invitations, or a quota in bytes, would make that harder.
- **May a moderator make another?** Yes. So one who is demoted can be restored by an account that
  they promoted, and no route lists the moderators. It could be left to admins.
- **May the last admin leave?** Yes, and anyone can then take their name, though not their role. It
  takes a restart with a new ADMIN_NAME to add another. Leaving could be refused.
- **Can a password be changed or reset?** No, not even the admin's.
- **May all of a layout's keys be in options?** No, one has to be fixed. So a pad that's either one
  wide key or two narrow ones has to be two layouts. The rule could be that each arrangement has a key.
- **Should labels that only look alike match?** No. If they differ in case, or by an invisible
  character such as a zero-width space, the key is called missing unless a tolerance covers it.
- **May a member buy a kit twice?** No. A shortlist names each kit once, and a repeat is refused.
  So a plan may buy a dear kit where two of a cheap one would do.
- **Who is a vendor?** Someone whom a moderator has made one. Anyone who joins is a member.
- **Are there several currencies?** No. All prices are taken to be in the same one, without shipping.
- **What about tall or L-shaped keys?** A key is an unrotated rectangle. It has a height too, which
  has to match as its width does, or a 1×1 cap would pass for a numpad's 1×2 Enter. An ISO Enter is
  entered as its 1.25×2 body with a row shape of its own, so its overhang isn't tested for overlap,
  and a key under it is accepted. A second rectangle for each key would catch that.

## What must always hold
1. Every key of my board gets a cap, and one physical cap never covers two keys.
2. A cap is exactly as wide as its key. Its row shape and label are the key's too, unless a
   tolerance that I picked allows the difference.
3. If my shortlisted kits can cover the board, I'm never told that they can't.
4. No cheaper combination of my shortlisted kits would have covered it.
5. A layout whose selected keys overlap is refused.
6. Nobody else can edit my layouts, kits or prices, and only moderators say which substitutions
   are acceptable.
7. What the service said it saved is still there after a crash.

## Other rules
- Labels and row shapes are free text, and are compared exactly, so "Esc" isn't "ESC". But Unicode's
  spellings of one text match (NFC), as Ö does an O with two dots. Each is saved and shown as it was
  sent. One with a space at either end is refused.
- A substitution goes one way, and two don't chain. A cap whose row shape and label both differ needs
  both to be allowed, by the same tolerance or by two.
- Among combinations of the same price, the one with fewer kits wins, and then the one with the
  earliest kit on the shortlist that the other lacks. Substitutions play no part in that.
- From the kits that it buys, a plan uses the fewest substitutions. A row shape and a label count as
  one each.
- The missing keys are as few as can be left bare with every shortlisted kit, and the other keys can
  all be covered at once. Where keys compete for a cap, the one that it fits best gets it, other
  things being equal.
- A layout isn't saved if its default arrangement overlaps, or if a choice overlaps itself or a fixed
  key. Other choices of different options may overlap, and are refused only when selected together.
- Keys that only touch don't overlap.
- A plan isn't saved, and uses the catalog as it is at one moment. An unknown kit, tolerance, option
  or choice gets 422, and is never skipped.
- Of two edits to the same thing, the later one wins.
- A write that repeats an `idempotency-key` header within a day isn't done again, and gets the first
  reply. An account can use 100,000 keys a day, and each takes under 1 KB, whatever was saved.
- Moderators and admins can give a role up to their own, to someone who is below them. So only an
  admin can demote a moderator.
- A write that's still arriving when its sender is demoted isn't saved. It gets 403, or 503 if it
  took over 3 s.
- A former vendor's kits stay listed. They can withdraw them, but not edit them.
- A member who leaves takes their layouts and kits with them, within a few seconds, but not the
  tolerances that they defined. Leaving needs their `password` if they logged in more than ten
  minutes ago.
- A label or a row shape has up to 64 bytes, and a name 200. A body of over 1 MiB gets 413.
- A list that's given a `from` which it didn't issue starts at its first page.
- Going over a quota gets 409, and more than 16 requests at once from one account get 429. Routes
  that anyone may call aren't counted.
