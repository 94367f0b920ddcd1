# Keyboard Layouts And Keycaps

This is an HTTP catalog of keyboard layouts and keycap kits, which tells a keyboard builder what to
buy so that no odd key is left bare. A member picks a layout, its optional arrangements, a few kits
and the substitutions that they'd put up with. They get a *plan*, which is the cheapest combination
of those kits with a cap for every key, or else the keys that are missing. They can save caps that
they own as a *set* for plans to count, and save a board as a *build*, which holds the caps on it.

## Running it

Build the server, and start it:

    stet build
    ADMIN_NAME=root ADMIN_PASSWORD='a long password' tmp/main

It listens on 127.0.0.1:8080 and keeps its data in data/. HOST, PORT and DATA change those. The two
ADMIN settings add the first admin, who can do everything in this example. Run it in another shell:

```sh
api() { curl -s "127.0.0.1:8080$1" -H "Authorization: Bearer $TOKEN" --json "$2"; }
field() { sed -E "s/.*\"$1\":\"([^\"]*)\".*/\1/"; }

TOKEN=$(curl -s 127.0.0.1:8080/login --json '{"name": "root", "password": "a long password"}' | field token)

LAYOUT=$(api /layouts '{"name": "Tiny",
  "keys": [{"x": 0, "y": 0, "width": 1.25, "row": "R4", "label": "Win"}],
  "options": [{"name": "space", "choices": [
    {"name": "whole", "keys": [{"x": 1.25, "y": 0, "width": 4.5, "row": "R4", "label": ""}]},
    {"name": "split", "keys": [{"x": 1.25, "y": 0, "width": 2.25, "row": "R4", "label": ""},
                               {"x": 3.5, "y": 0, "width": 2.25, "row": "R4", "label": ""}]}]}]}' | field id)

KIT=$(api /kits '{"name": "Mods", "shop": "Caps & Co", "price": 24.50, "caps": [
  {"width": 1.25, "row": "R4", "label": "Super"},
  {"width": 2.25, "row": "R4", "label": "", "quantity": 2}]}' | field id)

SUPER=$(api /tolerances '{"name": "Super for Win", "labels": [{"key": "Win", "cap": "Super"}]}' | field id)

# Not covered: Win and the whole space bar are missing.
api /layouts/$LAYOUT/plan '{"kits": ["'$KIT'"]}'

# Covered, for 24.50.
api /layouts/$LAYOUT/plan '{"kits": ["'$KIT'"], "tolerances": ["'$SUPER'"], "choices": {"space": "split"}}'

# Once that kit is bought, the same board costs nothing. A build of it then holds the caps.
SET=$(api /me/sets '{"name": "My mods", "kit": "'$KIT'"}' | field id)
MINE='"sets": ["'$SET'"], "tolerances": ["'$SUPER'"], "choices": {"space": "split"}'
api /layouts/$LAYOUT/plan "{$MINE}"
api /me/builds '{"name": "Desk", "layout": "'$LAYOUT'", '"$MINE"'}'
```

The first plan's reply lists the keys that are missing:

```json
{"result": "not_covered", "missing": [
  {"x": 0.000, "y": 0.000, "width": 1.250, "height": 1.000, "row": "R4", "label": "Win"},
  {"x": 1.250, "y": 0.000, "width": 4.500, "height": 1.000, "row": "R4", "label": ""}]}
```

The second says what to buy, and which cap goes on each key. `KIT` stands for the kit's id here:

```json
{"result": "covered", "total": 24.50,
 "kits": [{"id": "KIT", "name": "Mods", "shop": "Caps & Co", "price": 24.50}],
 "assignments": [
  {"key": {"x": 0.000, "y": 0.000, "width": 1.250, "height": 1.000, "row": "R4", "label": "Win"},
   "cap": {"kit": "KIT", "line": 0, "width": 1.250, "height": 1.000, "row": "R4", "label": "Super"},
   "substituted": ["label"]},
  {"key": {"x": 1.250, "y": 0.000, "width": 2.250, "height": 1.000, "row": "R4", "label": ""},
   "cap": {"kit": "KIT", "line": 1, "width": 2.250, "height": 1.000, "row": "R4", "label": ""},
   "substituted": []},
  {"key": {"x": 3.500, "y": 0.000, "width": 2.250, "height": 1.000, "row": "R4", "label": ""},
   "cap": {"kit": "KIT", "line": 1, "width": 2.250, "height": 1.000, "row": "R4", "label": ""},
   "substituted": []}]}
```

### Before you open it to others

- Wrong passwords from one address can get the right one a 429. Behind a proxy, that's everyone's
  address unless STET_BEHIND_PROXY is set.
- Two accounts' names can look alike, as `root` does with a Cyrillic letter for an o. So staff should
  confirm an account's `id` before they promote or remove it.
- Only the quotas below limit what an account stores, so a few accounts can fill a small server's
  memory. Writes that add data then get 507, or sometimes 503 if they're large, until staff remove
  an account. A full server can also refuse `/join` with 503, a member's `/login` with 507, and a
  large plan with either. Give it at least 112 MB (STET_MEMORY), or staff may be unable to log in.
- Deleted data stays in the server's files for a while, which can be up to a day.

### Changing a password

The settings never change a password. Whenever ADMIN_NAME is set and adds nobody, the server logs
that no admin was added, and that ADMIN_PASSWORD wasn't used. To change one, log in and send this,
which also ends the account's earlier tokens:

```sh
curl -X PUT 127.0.0.1:8080/me/password -H "Authorization: Bearer $TOKEN" \
  --json '{"old_password": "a long password", "new_password": "another long password"}'
```

If an admin's password is lost, or a thief has changed it, take the catalog back instead.

### Taking the catalog back

An admin whom the settings add outranks every appointed admin, and every admin whom the settings
added earlier. Appointed admins are equals, and so are all those saved before admins were ranked.
Each shows the role `admin`. If an admin's account is stolen:

1. Restart the server with a new ADMIN_PASSWORD, and an ADMIN_NAME that no member has and that the
   settings never gave before. Any other name adds nobody, and changes nobody's standing.
2. Log in as the new admin with `POST /login`, and find the account's `id` in `GET /members`.
3. Demote it with `PUT /members/:id/role` and `{"role": "member"}`. Or shut it out altogether with
   `DELETE /members/:id`, which also deletes its layouts, kits, sets and builds.
4. Go through `GET /members` again, and do the same for anyone whom the thief appointed, until none
   is left.

## Routes

| Route | Who | What |
|-|-|-|
| `POST /join`, `POST /login` | anyone | Take `name` and `password`, and return the account's `id`, `name` and `role`, and a bearer `token` |
| `GET /me`, `POST /logout`, `DELETE /me` | member | Their id and role, logging out, and leaving. The only admin can't leave, and gets 409 `last_admin` |
| `PUT /me/password` | member | Takes `old_password` and `new_password`, and replies as `/login` does. All earlier tokens stop working |
| `GET /members` | moderator | Each account's `id`, `name` and `role`, in pages like the lists below |
| `PUT /members/:id/role` | moderator | Sets the `role` of someone below the caller to `member` or `vendor`. An admin may also give `moderator` or `admin` |
| `DELETE /members/:id` | moderator | Removes someone below the caller, as if they had left. Their layouts, kits, sets and builds go, and their tolerances stay |
| `GET /layouts`, `/kits`, `/tolerances` | anyone | A page of `items`. Takes `?limit=`, and `?from=` with the last page's `next` |
| `GET /layouts/:id`, `/kits/:id`, `/tolerances/:id` | anyone | The whole of one |
| `POST /layouts` | member | Defines a layout |
| `POST /kits` | vendor | Lists a kit |
| `PUT /layouts/:id`, `/kits/:id` | its owner | Replaces it, from a body like the POST's |
| `DELETE /layouts/:id`, `/kits/:id` | its owner, or a moderator | Removes it |
| `POST /tolerances`, `PUT` or `DELETE /tolerances/:id` | moderator | Defines acceptable substitutions |
| `POST /layouts/:id/arrangement` | anyone | The `keys` for some `choices` |
| `POST /layouts/:id/plan` | member | What to buy, given `kits`, `sets` or both, and optionally `choices` and `tolerances` |
| `POST /me/sets` | member | Saves caps that they own. Takes a `name`, and either `caps` or the id of a `kit` to copy |
| `PUT /me/sets/:id` | its owner | Corrects it, from a body like the POST's, and keeps its id. Gets 409 `in_use` if that would lose a cap that a build holds |
| `POST /me/builds` | member | Puts their free caps on a board and holds them, or gets 409 `not_covered`. Takes a `name`, a `layout` and `sets`, and optionally `choices` and `tolerances` |
| `GET /me/sets`, `/me/builds` | member | A page of their own, with `id` and `name` |
| `GET /me/sets/:id` | its owner | Its `caps`, and how many of each line are `free` |
| `GET /me/builds/:id` | its owner | Its `layout`, and its `assignments` in a plan's form |
| `DELETE /me/sets/:id` | its owner | Removes it, or gets 409 `in_use` while a build holds any of its caps |
| `DELETE /me/builds/:id` | its owner | Removes it, and frees its caps |
| `GET /healthz` | anyone | Whether the server is up |

Each role includes those before it. A refusal has an `error` code, a `message`, and often the `field`
at fault. Overlapping keys get 422 `overlap`.

- **Keys and caps** are measured in units, where a letter key is 1 by 1, to three decimal places.
  `x` and `y` are a key's top left corner. `height` and a cap's `quantity` default to 1.
- **An option** takes its first choice unless `choices` names another.
- **A tolerance** has `labels` and `rows`, which are lists of `{"key": …, "cap": …}`. Each lets a key
  that asks for the first take a cap that has the second. A side that's left out stands for
  anything, so `{"cap": ""}` accepts blank caps, and `{}` accepts any.
- **A shortlist,** which is a plan's `kits`, may name a kit more than once. Each mention is one copy
  that may be bought, and counts as a kit of its own for the total, ties and missing keys. The
  reply's `kits` has an entry for each copy bought, in the shortlist's order. A kit that's named once
  is bought once at most, so name it twice if two might do.
- **A plan's** `result` is `covered` or `not_covered`. The first has the `total`, the `kits` to buy,
  and `assignments`. Each of those has a `key`, its `cap` (with its `kit` or its `set`, and its
  `line` in that one's `caps`, from 0), and what's `substituted`. The second has the `missing` keys.
- **Sets and builds** are private, even from staff. Someone else's gets 404 in a path, and 422
  `unknown_set` in `sets`. A build can't be edited, and one of an unknown layout gets 422
  `unknown_layout`.
- **A correction** may add, drop, change or reorder a set's lines. Builds keep their caps, and show
  the `line` that each is now on. To drop or change a cap that a build holds, delete the build first.
- **A 409 `in_use`** has `builds`, with the `id` and `name` of each build in the way, in the order of
  `GET /me/builds`. For a deletion, those hold any of the set's caps. For a correction, they hold
  from that set a cap of which it would have too few.

## Limits

- A layout has at least one fixed key, and up to 300 keys in all, in up to 50 options of 20 choices.
  A kit or a set has up to 500 caps, and a tolerance 200 substitutions of each kind.
- A key is one unrotated rectangle, whose height has to match its cap's. Enter an ISO Enter as its
  1.25×2 body, with a row shape of its own. Its overhang isn't checked for overlap.
- Labels that differ in case, or by an invisible character such as a zero-width space, don't match.
- A plan takes up to 16 kits and sets together, of which at most 8 are kits, counting each mention.
  It takes up to 50 tolerances, and about two seconds at those limits.
- A build takes 1 to 16 sets, and about half a second at the limits. Builds that are sent at once from
  the same sets search again as each is saved, so 15 of the largest take about ten seconds. Each
  takes about 70 MB meanwhile, and one that finds no memory gets 500 and holds nothing.
- A kit counts in a build once it's saved as a set, and each copy's set counts toward the 50 below.
- A correction takes under a tenth of a second, even if it moves caps of 50 of the largest builds.
- Prices are all in one currency, without shipping.
- Anyone may join, as a member. Staff appoint vendors. A forgotten password can't be reset.
- One account can have 200 layouts, 2,000 kits, 50 sets and 50 builds.

## What's proved, and what's only tested

`stet prove --thorough` checks the proofs, and `stet test --thorough --scripts` runs the tests.

**As a builder, you can rely on these, which are proved:**
- If the copies on your shortlist and your free caps can cover the board, a plan never says that
  they can't. Nor is a build refused as `not_covered` if its sets' free caps can.
- What a plan says to buy covers the board with your free caps, at the catalog's prices. No cheaper
  combination from your shortlist would do. A tie goes to fewer kits, and then to the earlier ones.
- A plan uses just the arrangement, kits, sets and tolerances that you named, and no cap that a
  build holds. There's no plan if the selected keys overlap, or if you name something unknown or
  someone else's set.
- In a covered plan or a new build, every key has a cap to itself, of exactly its width and height.
  Its row shape or label differs only as your tolerances allow, and each difference is named. If keys
  are missing, the rest can all be covered at once. An unproved library picks the caps, so this is
  checked on every call. What's proved is the check, and a wrong pick would get a 500.

**These are proved of the saved data:**
- No route saves a layout that's over a limit, repeats an option's or a choice's name, or whose
  default arrangement overlaps. Nor may a choice overlap itself or a fixed key.
- Only its owner saves a layout or a kit, and only they or a moderator remove it. Only a vendor saves
  a kit, and only a moderator changes a tolerance.
- Only its owner changes a set or a build, short of staff removing their account. Nothing in a saved
  build changes but its caps' line numbers.
- A correction replaces just one set, and adds or removes no build. One that's refused as unknown or
  `in_use` changes nothing, and the builds that are found in its way are the member's own.
- Clearing up after a removed account deletes its layouts, kits, sets and builds, nobody else's, and
  no tolerance.

Some rules aren't proved, but are checked at every change. Those are the quotas, that each key of a
member's builds has a cap to itself from their sets, that only an admin appoints staff, and that the
settings' next admin will outrank everyone.

The proofs trust Stet's libraries, including sign-in, the store and Unicode's spellings. They say
nothing of a call that panics or runs out of time or memory, or of data saved before a rule existed.

**Everything else is only tested,** including these:
- The routes accept a good request, save what was sent, show what was saved, and refuse with the
  right status. Lists come in pages, and a repeated write gets its first reply, except for joining,
  logging in and changing a password.
- The library's pick passes the check, and has the fewest substitutions and missing keys. Small
  boards are compared with a search of every assignment.
- A correction or a deletion gets `in_use` just if it would lose a held cap, and names the right
  builds. Held caps stay on their lines where they can.
- Nobody else can read a member's sets and builds, or build from those sets.
- Roles work as described, the last admin can't leave, and a new ADMIN_NAME takes the catalog back.
  A removal or a new password shuts out the old password and tokens, and each removal is cleared up.
- The rules hold when requests race, and what was acknowledged outlasts simulated crashes, power cuts
  and disk faults.
- The built server plans, builds and corrects at the limits within ten seconds, and removes an
  account while its memory is full.
