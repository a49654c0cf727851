# Notes

## Open questions about the spec
- Does rule 18 cover a link that holds a bookmark back, and passes none of it on for a minute or more? The server closes a connection that's silent for that long, and the ticket leaves the server as it is. So the rule is taken to mean a link that keeps passing bytes on, however many it has taken in.

## Rules that must always hold
1. I'm never sent a refinement before those that it depends on, or one that I already hold.
2. After every complete batch, each of my triangles refers to three distinct points that I hold. Each triangle in my file has three distinct points too, however it's rounded.
3. My finished download has exactly the original points and triangles, wherever I looked and in whatever order.
4. The part that I'm looking at is sharpened first: the nearest detail, or for a view, the detail that looks largest from there.
5. If my download breaks, it resumes from the detail that I hold, and ends with the full model.
6. A damaged batch, or detail from some other model, never becomes part of my copy.
7. If each connection lasts long enough to bring the rough shape, or to resume and bring one refinement, my download finishes.
8. However many runs it takes, and wherever they were stopped or looking, my finished download is exactly the original.
9. Damaged detail in my kept file, or detail from another model or edition, never becomes part of my copy.
10. I'm told that my view is sharp exactly when I hold all that it wants, and asking for it again and again always gets me there.
11. For a view, I'm sent only what it wants and what that requires, and just as many refinements as I was quoted.
12. However I mix views, nearest-first batches, breaks and runs, no refinement comes twice or before those that it depends on, and my finished download is exactly the original.
13. Each coordinate in my file is the true one, rounded to the places that I asked for.
14. With `--unit`, no point appears twice in my file.
15. My choice of unit and decimals never changes what I'm sent or what's kept. So in rules 3, 8 and 12, it's the download that's exact, and `--unit` only rounds the file that's written from it.
16. My `--out` file is only ever replaced by a shape, and a refused run leaves my files as they were.
17. A kept file that holds a batch is never mistaken for an empty one.
18. My download resumes over any unbroken link that carries 1,000 bytes a second, however it buffers.

## Other rules
- `collect` treats silence as a break, after the time that README.md gives, and so too a reply that it can't read, `busy`, `damaged_request` and `bad_request`. It gives up after eight tries to get the rough shape, or later after 32 in a row that bring no detail, which outlast any break of two minutes. It then writes nothing, and exits with 1.
- The silence that's allowed for a bookmark goes by its request's body, without the frame's eight bytes, and lasts until all of the answer has come.
- After a lost batch, `collect` asks for half as many refinements, and after one that arrives, twice as many, up to `--batch-size`. A try after which it asks for less isn't one of the 32, and the next follows at once.
- `collect` only tries once to list the models. It shows a control character in a model's name as an escape, such as `\u{1b}`.
- In the OBJ file of an unfinished model, the points are numbered again without gaps.
- Of two refinements that are equally near, the coarser comes first.
- A kept file that's cut short or damaged within its rough shape can't be recognized. It only counts as empty if a run that was killed while saving the rough shape could have left it: a zero first byte, and then some or all of a rough shape, with nothing after that.
- Damage is only cut from a kept file once a server has agreed to resume it, and never by `--quote`. Unless it has `--batches 0`, a run calls the server even if the file is finished, to check the edition.
- A run that starts from a kept shape has 32 tries, and not eight.
- A kept file has to be writable, even for `--batches 0`. A run that never gets a rough shape leaves it empty.
- `--keep` and `--out` are the same path if they lead to one file, however they're spelled. If that only shows once the kept file has been created, as on a disk that ignores case, the run keeps its download, writes no shape and exits with 1.
- An `--out` that's a pipe or a device isn't checked before the download, and nor is the room on its disk.
- Standard output may not be the kept file, even if the shape goes to `--out`.
- If a finished kept download doesn't match its digest, every run on that file exits with 1 until it's removed, since no batch can be blamed.
- `--quote` tries again after a break as a download does.
- With `--unit`, a point is still written if all of its triangles were left out, and two triangles that come out with the same three points are both written.
