# Reviews

## 2027-01-08, at dae8393
Unless it says otherwise, `collect` below has `--model head` and the default server.

### Bugs, worst first
**1. Over a slow tunnel or proxy, a download can't resume, though the link never breaks.**
- Input: a server with `--triangles 4000000`, and a file from `collect --keep k --batches 1`. Then `collect --keep k --batch-size 1 --batches 1 --out o`, through a TCP relay that has a 1 MB receive buffer, passes requests on at 4,000 bytes a second, and never cuts a connection.
- Right: it gets one refinement, writes o and exits with 0, by rule 7 of NOTES.md. A plain client that sent the same bookmark (184 KB) through that relay had `A` and its batch in 46 s.
- Seen: `collect` dropped each connection after 30 s, with `the session was idle for too long`, while its bookmark was still on the way. After 32 tries and 19 minutes, it had gained nothing, wrote nothing and exited with 1.
- Each try failed the same way with default socket buffers, at 2,000 bytes a second. With a 4 KB receive buffer, both rates work.

**2. If a kept file's first byte is damaged to zero, all that it holds is erased without a word.**
- Input: `collect --keep k --out o`, which leaves 17,016,308 bytes in k. Then `printf '\0' | dd of=k conv=notrunc`, and `collect --keep k --batches 0 --out o`.
- Right: it says that k can't be recognized, leaves it as it was, writes no model and exits with 1, as README.md and NOTES.md say of damage within the rough shape. NOTES.md only excepts a run that was killed while saving the rough shape, and this file has 61 sound batches after it.
- Seen: exit 0, with nothing on standard error. k is cut to 8,523 bytes, and the whole head in o is replaced by the rough shape's 300 points. Even a quote for another model, `--model knot --keep k --sharpness 1 --quote`, erases the head and exits with 0.

**3. Standard output may be the kept file, which spoils both the shape and the download.**
- Input: `collect --keep k --unit mm --decimals 0 > k`.
- Right: a refusal, with exit 2. It gives one when the same output is named, as in `--keep k --out k` or `--keep k --out /dev/stdout >> k`.
- Seen: exit 0, with no warning. k has the 14,460,445 bytes of the OBJ file, followed by 2.5 MB of binary batches. It's neither a sound OBJ file nor a kept download.

### For the owner to decide
Each of these was tried. The first four are gaps that README.md or NOTES.md names.
- Rounding drops triangles without a warning. `--unit m --decimals 0` writes just `v 0 0 0` and exits with 0. On the largest knot, the README's own `--unit mm --decimals 0` keeps 3,043,394 of 3,999,756. At `--unit m --decimals 2`, 688 of the head's 45,470 triangles have the same three points as another. Should `collect` say how many it left out?
- A kept batch with a moved point and a matching CRC gives a wrong unfinished shape, with exit 0. Once the file is finished, every run exits with 1, and `the finished model doesn't match its digest` doesn't say that removing the file is the cure.
- If the kept file is removed or replaced during a run, the run fetches everything, and then writes no model and exits with 1.
- Anyone may ask for quotes without limit. On the largest head, 40 connections with 60 quotes each held up a caller from another address for about 2 s.
- `--out k` replaces a kept download with an OBJ file, even while another run has `--keep k`. That run then fails, and its detail is lost.
- `--keep link --out target`, where link leads to a target that doesn't exist yet, exits with 2 but leaves an empty target.

### What was tried, and held
- An independent client, written from PROTOCOL.md, checked each batch's order, the quotes, resuming, closed surfaces and the digests. It mixed `N`, `V`, `Q` and `R` at random, on all three models, at 13 sizes from 1,000 to 500,000 triangles.
- 5,000 mutated requests, the largest and impossible bookmarks, a whole download asked for at once, 60 collectors together, and restarts with the same and with another edition.
- All 11 choices of unit and decimals, on six finished and unfinished shapes, matched an independent rounding byte for byte. A unit left the kept file the same. Bad values exited with 2, and each of the largest models took about 6 s with `--unit m`.
- Links that were cut after 160, 9,000 or 200,000 bytes, flipped bits, or carried 4,000 bytes a second gave the same shapes as a sound one.
- Kept files: 150 kills at random times, six runs started together, a file joined to itself, links, pipes and devices, and cuts, flipped bits and zeros at 230 places.
