// Reads a drive back from its text, which anyone may have edited or damaged.
import ./car { Car }
import ./drive { Drive }
import ./fence { Fence }
import ./flipbook { Drawing, Flipbook }
import ./picture { Picture }
import ./paint { Paint }
import ./pigment { Pigment }
import ./road { Distance }
import ./roadside { Roadside }

// The first wrong line, or the one after the last if the file stops early.
pub data WrongLine { number: Int, problem: Text }

pub fn parse(contents: [u8]) -> Drive {
  claim never panics

  var reader = Reader { unread: contents }
  reader.start_line("the line \"fences 1\"")
  if not (reader.accept("fences") and reader.accept("1")) {
    fail reader.wrong("expected \"fences 1\"")
  }

  reader.end_line()
  car = reader.car()
  (roadside, picked) = reader.fences()
  frames = reader.frames(1)
  if reader.next_line() { fail reader.wrong("nothing may follow the easel's frames") }
  Drive { car, roadside, picked, frames }
}

fn Reader.car(edit self) -> Car {
  @start_line("the car")
  @require_word("car")
  @require_word("at")
  position = @number("the car's position", 0, road.lap - 1)
  speed = @setting("speed", -car.max_speed, car.max_speed)
  is_parked = @accept("parked")
  if not (is_parked or @accept("driving")) { fail @wrong("expected \"parked\" or \"driving\"") }
  @end_line()
  Car { position, speed, is_parked }
}

// Reads up to and including the line "easel". Also returns the index of the picked fence.
fn Reader.fences(edit self) -> (Roadside, Size) {
  var roadside = Roadside.of([])
  var picked_at: Distance? = none
  loop {
    @start_line("a fence or the easel")
    if @accept("easel") { break }
    if not @accept("fence") { fail @wrong("expected \"fence\" or \"easel\"") }

    (fence, is_picked) = @fence(roadside, may_be_picked: picked_at is none)
    if is_picked { picked_at = fence.distance }
    _ = roadside.plant(fence)
  }

  @end_line()

  // If none is picked, the nearest is.
  (roadside, roadside.fences.find_where(fence => fence.distance == picked_at) else 0)
}

// Reads the rest of a fence's line, and any frames below it. Also returns whether it's picked.
fn Reader.fence(edit self, others: Roadside, may_be_picked: Bool) -> (Fence, Bool) {
  distance = @distance()
  if not others.is_free(distance) { fail @wrong("there's already a fence at {distance} m") }
  spacing = @setting("spacing", fence.min_spacing, fence.max_spacing)
  openness = @gap()
  lean = @setting("lean", -fence.max_lean, fence.max_lean)
  height = @setting("height", fence.min_height, fence.max_height)
  coat = @coat()
  is_picked = @accept("picked")
  if is_picked and not may_be_picked { fail @wrong("another fence is already picked") }
  @end_line()

  paint: Paint = match coat {
    :paint(paint) => paint
    :picture(dot_height) => :picture(Picture { frames: @frames(2), dot_height })
  }

  (Fence { distance, spacing, height, openness, lean, paint }, is_picked)
}

fn Reader.distance(edit self) -> Distance {
  if to_number(@word()) is some(meters) and Distance.of(meters) is some(distance) {
    return distance
  }

  places = road.distances.map(distance => "{distance}").join(", ")
  fail @wrong("the distance has to be one of {places}")
}

fn Reader.gap(edit self) -> fence.Openness {
  @require_word("gap")
  out_of = "/{fence.full_openness}"
  if @word().strip_suffix(out_of) is some(digits) and to_number(digits) is some(share) {
    if fence.Openness.of(share) is some(openness) { return openness }
  }

  fail @wrong("the gap has to be from 0{out_of} to {fence.max_openness}{out_of}")
}

// What a fence's own line says of its paint. A picture's frames are on the lines below.
type Coat = paint(Paint) | picture(picture.DotHeight)

fn Reader.coat(edit self) -> Coat {
  @require_word("paint")
  if @accept("rainbow") { return :paint(:rainbow) }
  if @accept("picture") {
    return :picture(@number("the dots' height", picture.min_dot_height, picture.max_dot_height))
  }

  if @word().utf8() is some(name) and Pigment.from_name(name) is some(pigment) {
    return :paint(:plain(pigment))
  }

  colors = Pigment.all.map(pigment => "{pigment.name}").join(", ")
  fail @wrong("the paint has to be {colors}, rainbow or picture")
}

// The first row says how many frames there are.
fn Reader.frames(edit self, fewest: Size) -> Flipbook {
  require fewest >= 1

  var frames = List<Drawing>()
  for y in 0..flipbook.height {
    @start_line("row {y + 1} of the frames")
    row = @row_of_frames()
    if y == 0 and row.size < fewest { fail @wrong("a picture needs at least {fewest} frames") }
    if y == 0 { frames = List.filled(row.size, Drawing {}) }
    if row.size != frames.size {
      fail @wrong("expected {frames.size.with_noun("frame", "frames")}, as in the first row")
    }

    for index, dots in row { frames[index].dots[y] = dots }
  }

  frames
}

fn Reader.row_of_frames(edit self) -> List<[Pigment; flipbook.width]> {
  var row = List<[Pigment; flipbook.width]>()
  while not @line.is_empty() {
    letters = @word()
    if letters.size != flipbook.width {
      fail @wrong("expected a row of frames, each {flipbook.width} dots wide")
    }

    if row.size == flipbook.max_frames {
      fail @wrong("there can't be more than {flipbook.max_frames} frames")
    }

    var dots = [Pigment.black; flipbook.width]
    for x, letter in letters {
      dots[x] = Pigment.from_letter(letter)
        else fail @wrong("a dot has to be its ink's initial, or \".\" for black")
    }

    row.push(dots)
  }

  row
}

// Goes through the file a word at a time. `line` is what's left of the present line, with no spaces
// around it, and `unread` is the lines after it.
type Reader { unread: [u8], line: [u8] = [], line_number: Size = 0 }
  // Each line takes up a byte at least, so counting them can't overflow.
  claim @line_number + @unread.size <= 1 << 56

fn Reader.wrong(self, problem: Str) -> WrongLine { WrongLine { number: @line_number, problem } }

// Goes on to the next line that isn't blank. Returns false if there's none.
fn Reader.next_line(edit self) -> Bool {
  while not @unread.is_empty() {
    (line, after) = @unread.cut('\n')
    @unread = after else []
    @line = (line.strip_suffix("\r") else line).trim_chars(" ")
    @line_number += 1
    if not @line.is_empty() { return true }
  }

  false
}

fn Reader.start_line(edit self, wanted: Str) {
  if not @next_line() {
    fail WrongLine { number: @line_number + 1, problem: "the file stops before {wanted}" }
  }
}

fn Reader.end_line(self) {
  if not @line.is_empty() { fail @wrong("expected the end of the line") }
}

// It's empty at the end of the line.
fn Reader.word(edit self) -> [u8] {
  (word, after) = @line.cut(' ')
  @line = (after else []).trim_chars(" ")
  word
}

// Reads the next word only if it's this one.
fn Reader.accept(edit self, wanted: Str) -> Bool {
  if @line.cut(' ').0 != wanted.bytes { return false }
  _ = @word()
  true
}

fn Reader.require_word(edit self, wanted: Str) {
  if not @accept(wanted) { fail @wrong("expected \"{wanted}\"") }
}

// Reads a name and then its number.
fn Reader.setting(edit self, name: Str, low: Int, high: Int) -> Int {
  claim if succeeds { low <= result <= high }

  @require_word(name)
  @number("the {name}", low, high)
}

fn Reader.number(edit self, title: Str, low: Int, high: Int) -> Int {
  claim if succeeds { low <= result <= high }

  if to_number(@word()) is some(number) and low <= number <= high { return number }
  fail @wrong("{title} has to be a whole number from {low} to {high}")
}

// A number is only read as it would be written, so with no plus sign or leading zero.
fn to_number(word: [u8]) -> Int? {
  number = try word.to_int()
  if word == "{number}".bytes { number } else { none }
}
