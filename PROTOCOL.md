# The protocol
A caller connects over TCP and sends requests. Each gets one reply, in order. On a slow link, send several small requests without waiting for their replies.

## Frames and fields
Every message is a frame: the size of its body, the body, and the body's CRC-32 (as in gzip). Both numbers have four bytes, with the highest first. A request's body has at most 262,144 bytes. A body starts with one ASCII letter, and then has these kinds of field:

| Field | Bytes |
|-|-|
| number | An unsigned LEB128 varint |
| signed | A number that's 2n for n ≥ 0, and -2n - 1 otherwise |
| text, bytes | Their size as a number, and then themselves |
| list | Its count as a number, and then its items |
| hash | 32 bytes |
| point | Signed x, y and z in micrometers, each within 500,000,000 of 0 |

Treat a reply that can't be read as damaged, even if its CRC is right, as it is for eight zero bytes.

## Requests and replies
| Request | Reply |
|-|-|
| `L`, to list the models | `C` and a list of summaries |
| `O` name (text), to open one | `S`, its summary and patch 0, the rough shape. That counts as batch 0 |
| `N` point of interest, limit (a number from 1 to 4096), for the next batch | `B`, the batch's number, the number of refinements still to come, and a list of patches. Or just `D`, if none was missing |
| `V` point of interest, sharpness (a number from 1 to 1,000,000), limit, for a view's next batch | `B`, as for `N`, whose count still covers the whole model. Or, if the view was sharp already, `E` and the number of refinements still missing, or just `D` if there are none |
| `Q` point of interest, sharpness, for a quote | `W` and the number of refinements that `V` would still send to make that view sharp. It changes nothing |
| `R` name, edition (hash), the last batch's number, held patches (bytes), to resume | `A` and the number of refinements still to come |

A connection has one download at a time, which `O` or `R` replaces. `D`, `E` and `W` use no batch number, and leave the connection open.

A **summary** is the name, the numbers of points, triangles and patches, the digest and the edition.
- The **digest** is the SHA-256 of the finished model: each point's x, y and z, and then each triangle's three corners, in order of their ids. Each takes four bytes, with the highest first, in two's complement.
- The **edition** is a hash that changes if any patch does.

## Patches
A patch is its number, and then three lists:
1. The numbers of the patches that it depends on.
2. Its points, each an id and a point. A refinement has one.
3. Its triangles, each an id and the ids of three points, counterclockwise from outside.

Within those lists, each patch number or id is written as a signed difference from the previous one of its kind in that patch, or from 0. The kinds are patch numbers, point ids (in both lists) and triangle ids.

To apply a patch, store its points and triangles under their ids. A triangle replaces any that has the same id. Apply a batch's patches in order, once its frame has passed its check.

A batch for `N` works through the missing refinements by how near their points are to the point of interest, and puts before each any that it requires. Those count toward the limit, so a small batch may hold nothing but what the nearest one requires. Every batch but the last is full.

## Views
A view is a point of interest and a sharpness.
- A refinement's **size** is the distance from its point to the furthest corner of the triangles that it sets.
- Its **fineness** is the distance from the point of interest to its point, divided by its size, and rounded down. Nothing else is rounded.
- A view **wants** each refinement whose fineness is below its sharpness, and is **sharp** once all of those are held.

A batch for `V` works through the missing refinements that the view wants, lowest fineness first and then lowest number, and puts before each any that it requires, wanted or not. Each batch is full unless it makes the view sharp. You may change your view at each request, mix `V` and `Q` with `N`, and resume at any time.

## Resuming
Send `R` on a new connection. In the held patches, patch n is bit n % 8 of byte n / 8, counting from the lowest bit. Batches carry on from the number after the one that you give. The server keeps nothing about old connections, so this works after a restart too. If you hold no rough shape yet, send `O` instead.

## Refusals
Any request may get `X` and one of these texts, and then the server closes the connection.

| Text | Meaning |
|-|-|
| `bad_request` | The frame is too large, or isn't a request, or has a number out of range. If yours was sound, its size was damaged, so connect again and resume |
| `damaged_request` | Its CRC is wrong. Connect again and resume |
| `unknown_model` | No model has that name |
| `nothing_open` | `N`, `V` or `Q` came before `O` or `R` |
| `other_edition` | The model has changed since your download began. Start again with `O` |
| `bad_bookmark` | The held patches lack patch 0 or one that another depends on, or have one that doesn't exist, or the batch's number is more than the refinements held |
| `busy` | The server is full. Try later |

The server also closes a connection that has been silent for a minute, and closes them all when it shuts down. Resume to carry on.
