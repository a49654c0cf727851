// The command line, and each reason to refuse one.
import cli
import settings
import /share/mesh { Coordinate, Point }
import /share/wire { BatchLimit, Sharpness, View }
import ./files { Files }
import ./order { Aim, Job, Order }
import ./scale { Scale, Unit }

// Downloads a sculpture as an OBJ file, or lists the gallery's sculptures.
pub data Options {
  server: settings.Peer,  // the gallery's address
  model: Text?,  // the sculpture to download
  look: Text = "0,0,0",  // the point of interest, as X,Y,Z in micrometers
  sharpness: Sharpness?,  // fetch only what it takes to look this sharp from there
  quote: Bool = false,  // just say how many refinements that would fetch
  batch_size: BatchLimit = 4096,  // the most refinements in one batch
  batches: Size?,  // stop after this many full batches' worth, where 0 gives just the rough shape
  out: cli.File?,  // where to write the shape, in place of standard output
  keep: cli.File?,  // save the download here as it comes, and carry on from what's there
  unit: Unit?,  // write coordinates in this unit, in place of micrometers
  decimals: Int?,  // round them to this many places (by default the most: 3 for mm, 6 for m)
}

pub Options is cli.Cli { unit as "--unit" }

// What a run with a --model is to do.
pub data Plan { order: Order, scale: Scale?, files: Files }

// Returns none if the run just lists the models. The order of these checks decides which of
// several bad options is reported.
pub fn Options.plan(self) -> Plan? {
  job = @job()
  scale = @scale()
  files = @files()
  Plan { order: Order { name: try @model, job, batch_size: @batch_size }, scale, files }
}

fn Options.job(self) -> Job {
  focus = parse_point(@look) else fail refusal("--look takes X,Y,Z, each within 500000000 of 0")
  sharpness = @sharpness else {
    if @quote { fail refusal("--quote needs --sharpness") }
    return :shape(:nearest_first(focus), @batches)
  }

  @need_model("--sharpness")
  view = View { focus, sharpness }
  if not @quote { return :shape(:view(view), @batches) }
  if @batches is not none { fail refusal("--quote can't go with --batches") }
  :quote(view)
}

fn Options.scale(self) -> Scale? {
  unit = @unit else {
    if @decimals is not none { fail refusal("--decimals needs --unit") }
    return none
  }

  @need_model("--unit")
  Scale.of(unit, @decimals)
    else fail refusal("--decimals takes 0 to {unit.max_decimals} for {unit.name}")
}

fn Options.files(self) -> Files {
  if @out is not none { @need_model("--out") }
  if @keep is not none { @need_model("--keep") }
  files = Files { out: @out?.path(), keep: @keep?.path() }
  if files.is_stdout_kept_file() {
    fail refusal("standard output is the file that --keep names")
  }

  if files.is_out_kept_file() { fail refusal("--keep and --out name the same file") }
  files
}

fn Options.need_model(self, option: Literal) {
  if @model is none { fail refusal("{option} needs --model") }
}

fn refusal(message: LogLine) -> cli.Error { cli.invalid("collect", message) }

fn parse_point(text: Str) -> Point? {
  [x, y, z] = text.split(',').list() else return none
  Point { x: try parse_coordinate(x), y: try parse_coordinate(y), z: try parse_coordinate(z) }
}

fn parse_coordinate(text: Str) -> Coordinate? { Coordinate.of(try text.to_int()) }

expect parse_point("1,-2,3") == Point { x: 1, y: -2, z: 3 }
expect ["", "1,2", "1,2,3,4", "1,2,z", "500000001,0,0"].all(text => parse_point(text) is none)

pub spec fn is_order_for(order: Order, options: Options) -> Bool {
  order.name == options.model
    and order.batch_size == options.batch_size
    and is_job_for(order.job, options)
}

spec fn is_job_for(job: Job, options: Options) -> Bool {
  match job {
    :shape(aim, batch_count) =>
      not options.quote and batch_count == options.batches and is_aim_for(aim, options)
    :quote(view) => options.quote and options.batches is none and is_aim_for(:view(view), options)
  }
}

spec fn is_aim_for(aim: Aim, options: Options) -> Bool {
  match aim {
    :nearest_first(focus) => focus == parse_point(options.look) and options.sharpness is none
    :view(view) => view.focus == parse_point(options.look) and view.sharpness == options.sharpness
  }
}

pub spec fn is_scale_for(scale: Scale?, options: Options) -> Bool {
  unit = options.unit else return scale is none
  scale is some(chosen) and chosen.is_as_asked(unit, options.decimals)
}
