import cli
import error
import file_details
import io
import settings
import /share/mesh { Coordinate, Mesh, Point, has_sound_triangles }
import /share/wire { BatchLimit, Sharpness, Summary, View }
import ./fetch
import ./order { Aim, Job, Order }
import ./scale { Scale, Unit }

// Downloads a sculpture as an OBJ file, or lists the gallery's sculptures.
data Options {
  server: settings.Peer,  // the gallery's address
  model: Text?,  // the sculpture to download
  look: Text = "0,0,0",  // the point of interest, as X,Y,Z in micrometers
  sharpness: Sharpness?,  // fetch only what it takes to look this sharp from there
  quote: Bool = false,  // just say how many refinements that would fetch
  batch_size: BatchLimit = 4096,  // the most refinements in one batch
  batches: Size?,  // stop after this many full batches' worth, where 0 gives just the rough shape
  out: cli.File?,  // where to write the shape, in place of standard output
  keep: cli.File?,  // save the download here as it comes, and carry on from what's there
  unit: Unit?,  // write coordinates in this unit, in place of micrometers
  decimals: Int?,  // round them to this many places (by default the most: 3 for mm, 6 for m)
}

Options is cli.Cli { unit as "--unit" }

pub fn main() {
  // Only the help, a quote and the list of models are printed directly, since that ignores --out.
  claim never uses Console except [cli.read, print_quote, print_catalog, io.save_or_print]

  // Apart from the kept file, a shape is all that's ever saved.
  claim never uses files except [
    files.read,
    check_out,
    save_mesh,
    fetch.download,
    fetch.download_and_keep,
  ]

  // So a run that's refused for a bad option has changed nothing.
  claim if fails cli.Error(_) {
    check_out never called
      and save_mesh never called
      and fetch.download never called
      and fetch.download_and_keep never called
  }

  // What's fetched and kept follows from the other options, whatever the unit and decimals are.
  claim before fetch.download(_, order, _, _) {
    any cli.read<Options>(_, _, _, _, _) returned given { is_order_for(order, given) }
  }

  claim before fetch.download_and_keep(_, order, _) {
    any cli.read<Options>(_, _, _, _, _) returned given { is_order_for(order, given) }
  }

  // A shape is written with the unit and decimals that were asked for.
  claim before save_mesh(_, scale, _) {
    any cli.read<Options>(_, _, _, _, _) returned given { is_scale_for(scale, given) }
  }

  options = cli.read<Options>("collect")
  job = options.job()
  scale = options.scale()
  out = options.out?.path()
  if out is not none and options.model is none {
    fail cli.invalid("collect", "--out needs --model")
  }

  keep = options.keep?.path()
  if keep is some(path) {
    if options.model is none { fail cli.invalid("collect", "--keep needs --model") }
    if io.is_same_file(path, "/dev/stdout") {
      fail cli.invalid("collect", "standard output is the file that --keep names")
    }

    if out is some(other) and is_one_file(path, other) {
      fail cli.invalid("collect", "--keep and --out name the same file")
    }
  }

  name = options.model else return print_catalog(fetch.list(options.server))
  order = Order { name, job, batch_size: options.batch_size }
  if job is :shape(_, _) and out is some(path) { check_out(path) }
  outcome = if keep is some(path) {
    fetch.download_and_keep(options.server, order, path)
  } else {
    fetch.download(options.server, order)
  }

  // Two new names may only now have turned out to be one, as on a disk that ignores case.
  if keep is some(path) and out is some(other) and io.is_same_file(path, other) {
    fail error.other("{other} is the kept file, so it isn't written over")
  }

  match outcome {
    :shape(mesh) => save_mesh(mesh, scale, out)
    :quote(count) => print_quote(count)
  }
}

spec fn is_order_for(order: Order, options: Options) -> Bool {
  order.name == options.model
    and order.batch_size == options.batch_size
    and is_job_for(order.job, options)
}

spec fn is_job_for(job: Job, options: Options) -> Bool {
  match job {
    :shape(aim, batch_count) =>
      not options.quote and batch_count == options.batches and is_aim_for(aim, options)
    :quote(view) => options.quote and options.batches is none and is_aim_for(:view(view), options)
  }
}

spec fn is_aim_for(aim: Aim, options: Options) -> Bool {
  match aim {
    :nearest_first(focus) => focus == parse_point(options.look) and options.sharpness is none
    :view(view) => view.focus == parse_point(options.look) and view.sharpness == options.sharpness
  }
}

spec fn is_scale_for(scale: Scale?, options: Options) -> Bool {
  unit = options.unit else return scale is none
  scale is some(chosen) and chosen.is_as_asked(unit, options.decimals)
}

fn Options.job(self) -> Job {
  focus = parse_point(@look)
    else fail cli.invalid("collect", "--look takes X,Y,Z, each within 500000000 of 0")
  sharpness = @sharpness else {
    if @quote { fail cli.invalid("collect", "--quote needs --sharpness") }
    return :shape(:nearest_first(focus), @batches)
  }

  if @model is none { fail cli.invalid("collect", "--sharpness needs --model") }
  view = View { focus, sharpness }
  if not @quote { return :shape(:view(view), @batches) }
  if @batches is not none {
    fail cli.invalid("collect", "--quote can't go with --batches")
  }

  :quote(view)
}

fn Options.scale(self) -> Scale? {
  unit = @unit else {
    if @decimals is not none { fail cli.invalid("collect", "--decimals needs --unit") }
    return none
  }

  if @model is none { fail cli.invalid("collect", "--unit needs --model") }
  Scale.of(unit, @decimals)
    else fail cli.invalid("collect", "--decimals takes 0 to {unit.max_decimals} for {unit.name}")
}

// If neither exists yet, it compares the places where they'd be created.
fn is_one_file(keep: Path, out: Path) -> Bool {
  if keep.display() == out.display() { return true }
  if io.stat(keep) is not none or io.stat(out) is not none { return io.is_same_file(keep, out) }

  // A link that can't be followed gets a better message when it's used.
  (first, second) = (
    file_details.resolve_link(keep),
    file_details.resolve_link(out),
  ) catch io.Error { reason: :denied, .. } {
    return false
  }

  io.is_within(first, second) and io.is_within(second, first)
}

type Abandoned {}

// Fails as saving a shape there would, by starting a save and abandoning it.
fn check_out(out: Path) {
  // Opening one of these may wait for its reader, and closing it would end that reader's input.
  if io.stat(out)?.kind is some(:pipe | :char_device) { return }
  io.save_or_print(out, _ => fail Abandoned {}) catch Abandoned(_) {}
}

fn parse_point(text: Str) -> Point? {
  [x, y, z] = text.split(',').list() else return none
  Point { x: try parse_coordinate(x), y: try parse_coordinate(y), z: try parse_coordinate(z) }
}

fn parse_coordinate(text: Str) -> Coordinate? { Coordinate.of(try text.to_int()) }

expect parse_point("1,-2,3") == Point { x: 1, y: -2, z: 3 }
expect ["", "1,2", "1,2,3,4", "1,2,z", "500000001,0,0"].all(text => parse_point(text) is none)

fn print_quote(count: u32) {
  io.with_stdout(add => add("refinements to fetch: {count}\n"))
}

fn print_catalog(models: [Summary]) {
  io.with_stdout(add => {
    for model in models {
      name = error.printable(model.name, Int.max_value())  // The server could send anything.
      add("{name}: {model.point_count} points, {model.triangle_count} triangles\n")
    }
  })
}

// OBJ numbers its points from 1.
fn save_mesh(take exact: Mesh, scale: Scale?, path: Path?) {
  proved require has_sound_triangles(exact)

  mesh = if scale is some(chosen) { chosen.round_mesh(exact) } else { exact }
  io.save_or_print(path, add => {
    for point in mesh.points {
      if scale is some(chosen) {
        add("v {chosen.text(point)}\n")
      } else {
        add("v {point.x} {point.y} {point.z}\n")
      }
    }

    for [a, b, c] in mesh.triangles { add("f {a + 1} {b + 1} {c + 1}\n") }
  })
}
