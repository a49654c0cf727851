# Notes

## Rules that must always hold
1. However I mix views, nearest-first batches, breaks and runs, and wherever I look, I'm never sent a refinement that I already hold, or one before those that it depends on. My finished download has exactly the original points and triangles.
2. After every complete batch, each of my triangles refers to three distinct points that I hold. Each triangle in my file has three distinct points too, however it's rounded.
3. The part that I'm looking at is sharpened first: the nearest detail, or for a view, the detail that looks largest from there.
4. If my download breaks, it resumes from the detail that I hold, over any link that keeps passing on 1,000 bytes a second, however many it has buffered. It finishes if each connection lasts long enough to bring the rough shape, or to resume and bring one refinement.
5. Damaged detail, or detail from another model or edition, never becomes part of my copy, whether it comes from the server or from my kept file.
6. For a view, I'm sent only what it wants and what that requires, and just as many refinements as I was quoted. I'm told that it's sharp exactly when I hold all that it wants, and asking for it again and again always gets me there.
7. `--unit` and `--decimals` only affect the file that's written, and never what I'm sent or what's kept. Each coordinate there is the true one, rounded to the places that I asked for, and with `--unit`, no point appears twice.
8. My `--out` file is only ever replaced by a shape, and a run that's refused for a bad option leaves my files as they were.
9. A kept file that holds a batch is never mistaken for an empty one.

## Other rules
### Fetching
- Of two refinements that are equally near, the coarser comes first.
- `collect` treats `busy`, `damaged_request` and `bad_request` as breaks.
- A download or a quote gives up after eight tries to get the rough shape. Once it has that, from the server or a kept file, it gives up after 32 in a row that bring no detail. It then writes nothing, and exits with 1. Listing the models gets just one try.
- After a lost batch, `collect` asks for half as many refinements, and after one that arrives, twice as many, up to `--batch-size`. A try after which it asks for less isn't one of the 32, and the next follows at once.
- The silence that's allowed for a bookmark goes by its request's body, without the frame's eight bytes, and lasts until all of the answer has come.

### Kept files
- A kept file that's cut short or damaged within its rough shape can't be recognized. It only counts as empty if a run that was killed while saving the rough shape could have left it: a zero first byte, and then some or all of a rough shape, with nothing after that.
- Damage is only cut from a kept file once a server has agreed to resume it, and never by `--quote`.
- A kept file has to be writable, even for `--batches 0`. A run that never gets a rough shape leaves it empty.
- `--keep` and `--out` are the same path if they lead to one file, however they're spelled. If that only shows once the kept file has been created, as on a disk that ignores case, the run keeps its download, writes no shape or quote and exits with 1.
- Standard output may not be the kept file, even if the shape goes to `--out`.

### Output
- An `--out` that's a pipe or a device isn't checked before the download, and nor is the room on its disk.
- With `--unit`, a point is still written if all of its triangles were left out, and two triangles that come out with the same three points are both written.
- The list of models shows a control character in a name as an escape, such as `\u{1b}`.
