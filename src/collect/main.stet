import cli
import io
import settings
import /share/mesh { Coordinate, Point }
import /share/wire { BatchLimit, Sharpness, View }
import ./fetch
import ./files { Files }
import ./order { Aim, Job, Order }
import ./output { print_catalog, print_quote, save_mesh }
import ./scale { Scale, Unit }

// Downloads a sculpture as an OBJ file, or lists the gallery's sculptures.
data Options {
  server: settings.Peer,  // the gallery's address
  model: Text?,  // the sculpture to download
  look: Text = "0,0,0",  // the point of interest, as X,Y,Z in micrometers
  sharpness: Sharpness?,  // fetch only what it takes to look this sharp from there
  quote: Bool = false,  // just say how many refinements that would fetch
  batch_size: BatchLimit = 4096,  // the most refinements in one batch
  batches: Size?,  // stop after this many full batches' worth, where 0 gives just the rough shape
  out: cli.File?,  // where to write the shape, in place of standard output
  keep: cli.File?,  // save the download here as it comes, and carry on from what's there
  unit: Unit?,  // write coordinates in this unit, in place of micrometers
  decimals: Int?,  // round them to this many places (by default the most: 3 for mm, 6 for m)
}

Options is cli.Cli { unit as "--unit" }

pub fn main() {
  // Only the help, a quote and the list of models are printed directly, since that ignores --out.
  claim never uses Console except [cli.read, print_quote, print_catalog, io.save_or_print]

  // Apart from the kept file, a shape is all that's ever saved.
  claim never uses files except [
    files.read,
    Files.check_out,
    save_mesh,
    fetch.download,
    fetch.download_and_keep,
  ]

  // So a run that's refused for a bad option has changed nothing.
  claim if fails cli.Error(_) {
    Files.check_out never called
      and save_mesh never called
      and fetch.download never called
      and fetch.download_and_keep never called
  }

  // What's fetched and kept follows from the other options, whatever the unit and decimals are.
  claim before fetch.download(_, order, _, _) {
    any cli.read<Options>(_, _, _, _, _) returned given { is_order_for(order, given) }
  }

  claim before fetch.download_and_keep(_, order, _) {
    any cli.read<Options>(_, _, _, _, _) returned given { is_order_for(order, given) }
  }

  // A shape is written with the unit and decimals that were asked for.
  claim before save_mesh(_, scale, _) {
    any cli.read<Options>(_, _, _, _, _) returned given { is_scale_for(scale, given) }
  }

  options = cli.read<Options>("collect")
  job = options.job()
  scale = options.scale()
  files = Files { out: options.out?.path(), keep: options.keep?.path() }
  if options.model is none {
    if files.out is not none { fail cli.invalid("collect", "--out needs --model") }
    if files.keep is not none { fail cli.invalid("collect", "--keep needs --model") }
  }

  if files.is_stdout_kept_file() {
    fail cli.invalid("collect", "standard output is the file that --keep names")
  }

  if files.is_out_kept_file() {
    fail cli.invalid("collect", "--keep and --out name the same file")
  }

  name = options.model else return print_catalog(fetch.list(options.server))
  order = Order { name, job, batch_size: options.batch_size }
  if job is :shape(_, _) { files.check_out() }
  outcome = if files.keep is some(path) {
    fetch.download_and_keep(options.server, order, path)
  } else {
    fetch.download(options.server, order)
  }

  files.protect_kept_file()
  match outcome {
    :shape(mesh) => save_mesh(mesh, scale, files.out)
    :quote(count) => print_quote(count)
  }
}

spec fn is_order_for(order: Order, options: Options) -> Bool {
  order.name == options.model
    and order.batch_size == options.batch_size
    and is_job_for(order.job, options)
}

spec fn is_job_for(job: Job, options: Options) -> Bool {
  match job {
    :shape(aim, batch_count) =>
      not options.quote and batch_count == options.batches and is_aim_for(aim, options)
    :quote(view) => options.quote and options.batches is none and is_aim_for(:view(view), options)
  }
}

spec fn is_aim_for(aim: Aim, options: Options) -> Bool {
  match aim {
    :nearest_first(focus) => focus == parse_point(options.look) and options.sharpness is none
    :view(view) => view.focus == parse_point(options.look) and view.sharpness == options.sharpness
  }
}

spec fn is_scale_for(scale: Scale?, options: Options) -> Bool {
  unit = options.unit else return scale is none
  scale is some(chosen) and chosen.is_as_asked(unit, options.decimals)
}

fn Options.job(self) -> Job {
  focus = parse_point(@look)
    else fail cli.invalid("collect", "--look takes X,Y,Z, each within 500000000 of 0")
  sharpness = @sharpness else {
    if @quote { fail cli.invalid("collect", "--quote needs --sharpness") }
    return :shape(:nearest_first(focus), @batches)
  }

  if @model is none { fail cli.invalid("collect", "--sharpness needs --model") }
  view = View { focus, sharpness }
  if not @quote { return :shape(:view(view), @batches) }
  if @batches is not none {
    fail cli.invalid("collect", "--quote can't go with --batches")
  }

  :quote(view)
}

fn Options.scale(self) -> Scale? {
  unit = @unit else {
    if @decimals is not none { fail cli.invalid("collect", "--decimals needs --unit") }
    return none
  }

  if @model is none { fail cli.invalid("collect", "--unit needs --model") }
  Scale.of(unit, @decimals)
    else fail cli.invalid("collect", "--decimals takes 0 to {unit.max_decimals} for {unit.name}")
}

fn parse_point(text: Str) -> Point? {
  [x, y, z] = text.split(',').list() else return none
  Point { x: try parse_coordinate(x), y: try parse_coordinate(y), z: try parse_coordinate(z) }
}

fn parse_coordinate(text: Str) -> Coordinate? { Coordinate.of(try text.to_int()) }

expect parse_point("1,-2,3") == Point { x: 1, y: -2, z: 3 }
expect ["", "1,2", "1,2,3,4", "1,2,z", "500000001,0,0"].all(text => parse_point(text) is none)
