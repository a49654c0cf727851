# Reviews

## 2027-01-08, at dae8393
Unless it says otherwise, `collect` below has `--model head` and the default server.

### Bugs, worst first
**1. Over a slow tunnel or proxy, a download can't resume, though the link never breaks.**
- Input: a server with `--triangles 4000000`, and a file from `collect --keep k --batches 1`. Then `collect --keep k --batch-size 1 --batches 1 --out o`, through a TCP relay that has a 1 MB receive buffer, passes requests on at 4,000 bytes a second, and never cuts a connection.
- Right: it gets one refinement, writes o and exits with 0, by rule 7 of NOTES.md. A plain client that sent the same bookmark (184 KB) through that relay had `A` and its batch in 46 s.
- Seen: `collect` dropped each connection after 30 s, with `the session was idle for too long`, while its bookmark was still on the way. After 32 tries and 19 minutes, it had gained nothing, wrote nothing and exited with 1.
- Each try failed the same way with default socket buffers, at 2,000 bytes a second. With a 4 KB receive buffer, both rates work.

**2. If a kept file's first byte is damaged to zero, all that it holds is erased without a word.**
- Input: `collect --keep k --out o`, which leaves 17,016,308 bytes in k. Then `printf '\0' | dd of=k conv=notrunc`, and `collect --keep k --batches 0 --out o`.
- Right: it says that k can't be recognized, leaves it as it was, writes no model and exits with 1, as README.md and NOTES.md say of damage within the rough shape. NOTES.md only excepts a run that was killed while saving the rough shape, and this file has 61 sound batches after it.
- Seen: exit 0, with nothing on standard error. k is cut to 8,523 bytes, and the whole head in o is replaced by the rough shape's 300 points. Even a quote for another model, `--model knot --keep k --sharpness 1 --quote`, erases the head and exits with 0.

**3. Standard output may be the kept file, which spoils both the shape and the download.**
- Input: `collect --keep k --unit mm --decimals 0 > k`.
- Right: a refusal, with exit 2. It gives one when the same output is named, as in `--keep k --out k` or `--keep k --out /dev/stdout >> k`.
- Seen: exit 0, with no warning. k has the 14,460,445 bytes of the OBJ file, followed by 2.5 MB of binary batches. It's neither a sound OBJ file nor a kept download.

### For the owner to decide
Each of these was tried. The first four are gaps that README.md or NOTES.md names.
- Rounding drops triangles without a warning. `--unit m --decimals 0` writes just `v 0 0 0` and exits with 0. On the largest knot, the README's own `--unit mm --decimals 0` keeps 3,043,394 of 3,999,756. At `--unit m --decimals 2`, 688 of the head's 45,470 triangles have the same three points as another. Should `collect` say how many it left out?
- A kept batch with a moved point and a matching CRC gives a wrong unfinished shape, with exit 0. Once the file is finished, every run exits with 1, and `the finished model doesn't match its digest` doesn't say that removing the file is the cure.
- If the kept file is removed or replaced during a run, the run fetches everything, and then writes no model and exits with 1.
- Anyone may ask for quotes without limit. On the largest head, 40 connections with 60 quotes each held up a caller from another address for about 2 s.
- `--out k` replaces a kept download with an OBJ file, even while another run has `--keep k`. That run then fails, and its detail is lost.
- `--keep link --out target`, where link leads to a target that doesn't exist yet, exits with 2 but leaves an empty target.

### What was tried, and held
- An independent client, written from PROTOCOL.md, checked each batch's order, the quotes, resuming, closed surfaces and the digests. It mixed `N`, `V`, `Q` and `R` at random, on all three models, at 13 sizes from 1,000 to 500,000 triangles.
- 5,000 mutated requests, the largest and impossible bookmarks, a whole download asked for at once, 60 collectors together, and restarts with the same and with another edition.
- All 11 choices of unit and decimals, on six finished and unfinished shapes, matched an independent rounding byte for byte. A unit left the kept file the same. Bad values exited with 2, and each of the largest models took about 6 s with `--unit m`.
- Links that were cut after 160, 9,000 or 200,000 bytes, flipped bits, or carried 4,000 bytes a second gave the same shapes as a sound one.
- Kept files: 150 kills at random times, six runs started together, a file joined to itself, links, pipes and devices, and cuts, flipped bits and zeros at 230 places.

## 2027-01-08, a second look, at 9d22fc3
It looked where the review above didn't, and **found no new bug.** The code hasn't changed since then, so those three bugs are still open. `collect` has the same defaults as above.

### For the owner to decide
Each of these was tried. None breaks a stated rule, and the likeliest to hurt a user come first.
- A bad `--out` is only noticed after the download. At 100,000 bytes a second, `--out nodir/head.obj` fetched the head for 170 s, then said `no such file or folder` and exited with 1. Without `--keep`, all of it has to be fetched again. Should it check first?
- README.md says to add `--quote` to commands that have `--out`. Doing so to the one for `tmp/front.obj` prints nothing, replaces any model in that file with the quote's line, and exits with 0. Leaving out `--model` likewise replaces it with the list of models, and ignores `--look` and `--batches`.
- A finished kept file gives no model once the gallery has gone: `--keep k --out o` tried for 209 s and exited with 1. It also exits with 1 if the edition has changed. `--batches 0` writes the whole head from that file, but neither message says so.
- `--unit mm --look 0,0,1500` looks from 1.5 mm, inside the head, with no warning. At `--sharpness 100`, that costs 222,872 refinements, where the view from 1.5 m costs 20,947.
- One flipped bit in the first batch of a finished kept file costs the 60 sound batches after it. `--keep k --batches 1 --out o` warned, cut k from 17 MB to 286 KB, replaced the whole head in o with 4,396 points, and exited with 0.
- Tiny batches cost the server far more for a view, and from the default `--look`. At `--batch-size 1`, the whole head took 12 s nearest-first from `0,0,1500000`, 79 s from the default, and 138 s there with `--sharpness 1000000`. On the largest head, that view hadn't finished after 150 s at `--batch-size 16`, and took 11 s at 4096. Timings were noisy, but README.md's "up to half as long again" only held for large batches.
- On the largest head, 700 connections with 20 quotes each held up `--batches 1` for 70 s from the same address, with two retries, and for 14 s from another. The server also works out quotes for callers that have gone: 100 such connections sent 30 KB in all and were reset, and it stayed busy for 112 s.
- Of the 21,247 points in README.md's view from the front, 8,691 are on the back half of the head.

### What was tried, and held
- The server started at 491 sizes from 1,000 to 3,900,000 triangles. At each, all three models had 300 rough points and downloaded to their digests. The editions were the same on one core.
- No two points of the largest models are in one place, and no patch of the default ones has a triangle without area. Of 9,000 random refinements, none needed more than 320 patches. README.md's two examples for the eye give full detail for at least 68 mm around it.
- 13,417 bookmarks of up to 262,000 bytes, with HTTP text in them or a size that begins as STUN does, were all answered. So were 250,000 batch requests sent at once before a half-close, 600 quotes at once on the largest head, and the requests queued before a refused one.
- A link of 1,000 bytes a second, a link that goes silent after every 400,000 bytes, and a run that was suspended for 75 s gave the same shapes as sound runs.
- A kept file that was renamed, emptied or overwritten in place during a run never gave a wrong shape. Control characters in its model's name are escaped.
- `--keep` with an `--out` that's a pipe, a dangling or looping link, a hard link or a descriptor, and paths that are long, aren't UTF-8 or have `..` after a link.
- Closed, full and non-blocking standard output, closed standard error, a limit on file size, and negative, extreme and malformed values of `--look`. A signal while `--out` is being written leaves the old file whole, with a hidden partial one beside it.
