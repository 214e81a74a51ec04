// A made-up game with threads, frames and linked tables, under a careless editor. It writes a log,
// and keeps its own account of what each pause saw, without any of the program's code.
import random
import ./protocol { Filter }
import ./recorder { Call, Recorder }

// A link is to a table in the game, and to a View in what was seen.
pub data Slot { text: Text, link: Int? = none }

// What was seen of a table. With fresh handles, one table may have many views.
pub data View {
  of_table: Int,
  history: Map<Text, List<Slot>> = Map(),
  is_opened: Bool = false,
  predates_edit: Bool = false,
  lists: [Progress; 3] = [Progress {}, Progress {}, Progress {}],  // by filter, since the last edit
  most_announced: [Int; 3] = [0; 3],
  whole_size: Int? = none,
}

pub data Progress {
  names: Set<Text> = Set(),
  was_asked: Bool = false,
  ran_out: Bool = false,
  was_announced: Bool = false,
}

pub fn View.is_whole(self) -> Bool { @whole_size is some(size) and size >= @most_announced.sum() }

pub fn View.latest(self, name: Str) -> Slot? { (try @history.get(name)).last() }

pub data Frame {
  thread: Int,
  level: Int,
  depth: Int,
  name: Text,
  line: Int,  // Below 1, the debugger doesn't know it.
  stop_reason: Text,
  id: Int,
  scopes: Int,
  watches: Int,
}

// One pause. View 0 has the expressions that were evaluated in no frame.
pub data Seen { views: List<View> = [], frames: List<Frame> = [] }

pub fn Seen.label(self, frame: Frame) -> Text {
  has_threads = @frames.any(other => other.thread != frame.thread)
  (if has_threads { "thread {frame.thread} " } else { "" }) + "#{frame.level} {frame.name}"
}

pub data Played { pauses: List<Seen>, left_out: List<Int>, report: Text }

pub fn play(seed: Int, followed: [Str] = [], hidden: [Text] = []) -> Played {
  var game = Game { rng: random.new(seed) }, pauses = List<Seen>()
  game.has_fresh_handles = game.rng.chance(0.4)
  game.has_one_locals_handle = game.rng.chance(0.4)
  for _ in 0..3 { pauses.push(game.pause()) }
  while not game.late.is_empty() { game.deliver() }
  Played { pauses, left_out: game.left_out, report: game.log.report(followed, hidden) }
}

// A reply that's on its way, with the handles in it. With no body, it's a refusal.
data Late { call: Call, body: Text?, handles: List<Int> = [] }

data Game {
  rng: random.Rng,
  has_fresh_handles: Bool = false,
  has_one_locals_handle: Bool = false,
  log: Recorder = Recorder {},
  late: List<Late> = [],
  left_out: List<Int> = [],  // the lines of the requests that can't be used
  tables: List<Map<Text, Slot>> = [],
  seen: Seen = Seen {},
  handles: List<Int> = [],     // the view of each handle, counting from 1 in every pause
  locals_handle: Int? = none,  // the one that all frames have, if they do
  unsent: List<Int> = [],      // the handles in the reply that's being written
  known: Set<Int> = Set(),     // the handles that have reached the editor
  edits: List<Call> = [],      // this pause's assignments and console commands
  was_editing: Bool = false,   // whether one was running at the last request
}

const shared_tables = 3  // These come first, and any link may lead to any of them.
const names: List<Text> = ["a", "p", "q", "[1]", "[2]"]

// Returns one of the names that most links have, and perhaps another name.
pub fn names_to_hide(seed: Size) -> List<Text> { ["p", names[seed % names.size]] }

fn Game.pick<T: Copy>(edit self, choices: [T]) -> T {
  @rng.choice(choices) else panic("there's a choice")
}

fn Game.new_slot(edit self, name: Str) -> Slot {
  if @rng.chance(if name is "p" | "q" { 0.9 } else { 0.1 }) {
    return Slot { text: "table", link: @rng.below(shared_tables) }
  }

  Slot { text: "{@rng.below(2)}" }
}

fn Game.new_entries(edit self) -> Map<Text, Slot> {
  var entries = Map<Text, Slot>()
  share = @pick([0.2, 0.8, 0.8])
  for name in names {
    if @rng.chance(share) { entries[name] = @new_slot(name) }
  }

  entries
}

fn Game.new_table(edit self) -> Int {
  entries = @new_entries()
  @tables.push(entries)
  @tables.size - 1
}

fn Game.new_view(edit self, of_table: Int) -> Int {
  @seen.views.push(View { of_table })
  @seen.views.size - 1
}

fn Game.list(self, view: Int, filter: Filter) -> List<Text> {
  all = @tables[@seen.views[view].of_table].keys()
  all.filter(name => filter == :unfiltered or name.starts_with("[") == (filter == :indexed))
}

fn Game.pause(edit self) -> Seen {
  for _ in 0..shared_tables { _ = @new_table() }
  watches = @new_table()
  _ = @new_view(watches)

  var threads: List<Int> = if @rng.chance(0.7) {
    [1]
  } else if @rng.chance(0.5) {
    [1, 2]
  } else {
    [2, 1]
  }

  for step in 0..1 + @rng.below(150) {
    if (step == 0 or @rng.chance(0.05)) and threads.pop() is some(thread) { @stop(thread) }
    frame = @pick(@seen.frames)
    match @rng.below(40) {
      0..=3 => @fetch_scopes(frame)
      4..=5 => @evaluate(frame, "watch")
      6 => if @rng.chance(0.5) { @evaluate(frame, "repl") } else { @assign() }
      7 => @fetch_stack(frame.thread, frame.level, 1)
      8 => {
        call = @log.ask("next")
        @reply(call, none)
      }
      9..=12 => if not @late.is_empty() { @deliver() }
      13 => if @rng.chance(0.3) {
        @rewrite_table()
        @log.event("invalidated")
      }
      else => @fetch_page()
    }
  }

  if @rng.chance(0.3) {
    @log.event("continued")
  } else {
    call = @log.ask("continue")
    @reply(call, "")
  }

  for edit reply in @late { reply.handles.clear() }
  (@tables, @handles, @known, @edits, @was_editing) = ([], [], Set(), [], false)
  @locals_handle = none
  replace(edit @seen, Seen {})
}

// An edit goes on changing tables until its reply is sent.
fn Game.ask(edit self, command: Str, arguments: Str) -> Call {
  is_editing = @late.any(reply => @edits.has(reply.call))
  if replace(edit @was_editing, is_editing) or is_editing { @rewrite_table() }
  @log.ask(command, arguments)
}

fn Game.reply(edit self, take call: Call, take body: Text?) {
  reply = Late { call, body, handles: replace(edit @unsent, []) }
  if @rng.chance(0.2) { @late.push(reply) } else { @send(reply) }
}

fn Game.deliver(edit self) {
  reply = @late.remove(@rng.below(@late.size))
  @send(reply)
}

fn Game.send(edit self, reply: Late) {
  if reply.body is some(body) { @log.answer(reply.call, body) } else { @log.refuse(reply.call) }
  @known.extend(reply.handles)
}

fn Game.stop(edit self, thread: Int) {
  stack = if @rng.chance(0.7) {
    @pick(["main", "main", "hit main", "walk main", "walk walk main", "walk hit walk main"])
  } else {
    @pick(["?", "? main", "? ? main", "hit ? main", "? hit main"])
  }

  stop_reason = @pick(["step", "breakpoint"])
  functions = stack.words().list()
  first_id = (@seen.frames.last()?.id else 0) + @rng.between(1, 2)
  for level, name in functions {
    locals = @new_table()
    @tables.push(Map.of_pairs([("Locals", Slot { text: "", link: locals })]))
    scopes = @new_view(@tables.size - 1)
    watched = @new_table()
    watches = @new_view(watched)
    depth = functions.size - level
    (line, id) = (@rng.between(-1, 2), first_id + level)
    @seen.frames.push(Frame { thread, level, depth, name, line, stop_reason, id, scopes, watches })
  }

  // The editor waits for the whole stack, in two pages that may overlap.
  @log.stop(thread, stop_reason)
  split = @rng.below(functions.size)
  for (start, count) in [(split, 0), (0, split + @rng.below(2))] {
    (call, body) = @ask_stack(thread, start, count)
    @log.answer(call, body)
  }
}

fn window<T: Copy>(items: [T], start: Int, count: Int) -> List<T> {
  copy items[min(start, items.size)..].first_items(if count == 0 { items.size } else { count })
}

fn Game.ask_stack(edit self, thread: Int, start: Int, count: Int) -> (Call, Text) {
  sent = window(@seen.frames.filter(frame => frame.thread == thread), start, count)
  frames = sent
    .map(frame => "\{\"id\":{frame.id},\"name\":\"{frame.name}\",\"line\":{frame.line}}")
    .join(",")
  call = @ask("stackTrace", "\"threadId\":{thread},\"startFrame\":{start},\"levels\":{count}")
  (call, "\"stackFrames\":[{frames}]")
}

fn Game.fetch_stack(edit self, thread: Int, start: Int, count: Int) {
  (call, body) = @ask_stack(thread, start, count)
  @reply(call, body)
}

fn Game.fetch_scopes(edit self, frame: Frame) {
  call = @ask("scopes", "\"frameId\":{frame.id}")
  page = @page(frame.scopes, :unfiltered, 0, 0)
  @reply(call, `"scopes":` + page)
}

fn Game.fetch_page(edit self) {
  handle = @rng.between(1, @handles.size + 1)
  filter = @pick([Filter.unfiltered, :unfiltered, :named, :indexed])
  (start, count) = (max(@rng.between(-4, 3), 0), max(@rng.between(-1, 3), 0))
  var arguments = "\"variablesReference\":{handle},\"start\":{start},\"count\":{count}"
  if filter != :unfiltered { arguments.add(",\"filter\":\"{filter.name}\"") }
  call = @ask("variables", arguments)
  if @rng.chance(0.95) and @known.has(handle) {
    page = @page(@handles[handle - 1], filter, start, count)
    return @reply(call, `"variables":` + page)
  }

  // A handle that hasn't reached the editor yet can only have been kept from another pause.
  @left_out.push(call.seq)
  if not @known.has(handle) {
    @reply(call, `"variables":` + recorder.listed("stale=table@{handle + 1}"))
  } else if @rng.chance(0.5) {
    @reply(call, none)
  }
}

fn Game.page(edit self, view: Int, filter: Filter, start: Int, count: Int) -> Text {
  all = @list(view, filter)
  sent = window(all, start, count)
  edit progress = @seen.views[view].lists[Int(filter)]
  progress.was_asked = true
  progress.names.extend(sent)
  if start <= all.size and (count == 0 or sent.size < count) { progress.ran_out = true }
  @seen.views[view].is_opened = true
  @note_if_whole(view)

  var written = List<Text>()
  for name in sent { written.push(@show(view, name)) }
  recorder.listed(written.join(" "))
}

// A view is whole only if all of the real table was fetched, and the log shows that it was.
fn Game.note_if_whole(edit self, view: Int) {
  lists = @seen.views[view].lists
  all = @list(view, :unfiltered)
  if not lists.any(list => list.was_asked) { return }
  if not all.all(name => lists.any(list => list.names.has(name))) { return }
  is_done = Filter.all.map(filter => {
    list = lists[Int(filter)]
    list.names.size == @list(view, filter).size and (list.ran_out or list.was_announced)
  })

  if is_done is [true, _, _] | [_, true, true] or lists.count(list => list.was_announced) == 2 {
    @seen.views[view].whole_size = max(@seen.views[view].whole_size else 0, all.size)
  }
}

// Records that an entry was seen, and writes it as the recorder reads it.
fn Game.show(edit self, view: Int, name: Str) -> Text {
  slot = @tables[@seen.views[view].of_table][name]
  var written = "{name}={slot.text}", seen = Slot { text: slot.text }
  if slot.link is some(target) {
    inner = @view_of(name, target, @seen.views[view].latest(name)?.link)
    handle = @handle_for(name, inner)
    @unsent.push(handle)
    (named, indexed) = (@announce(inner, :named), @announce(inner, :indexed))
    written.add("@{handle}:{named}+{indexed}")
    seen.link = inner
  }

  @seen.views[view].is_opened = true
  edit history = @seen.views[view].history.get_or_insert(name, [])
  if history.last() != seen { history.push(seen) }
  written
}

fn Game.handle_for(edit self, name: Str, view: Int) -> Int {
  if name == "Locals" and @locals_handle is some(handle) {
    @handles[handle - 1] = view
    return handle
  }

  if @has_fresh_handles or not @handles.has(view) { @handles.push(view) }
  handle = 1 + (@handles.find_last_where(each => each == view) else panic("it has a handle"))
  if name == "Locals" and @has_one_locals_handle { @locals_handle = handle }
  handle
}

// With fresh handles, only the same entry is known to be the same table, and only until an edit.
// But a frame has one table of locals, whatever is edited.
fn Game.view_of(edit self, name: Str, target: Int, previous: Int?) -> Int {
  if not @has_fresh_handles {
    return @seen.views.find_where(view => view.of_table == target) else @new_view(target)
  }

  if previous is some(view) and (name == "Locals" or not @seen.views[view].predates_edit) {
    view
  } else {
    @new_view(target)
  }
}

fn Game.announce(edit self, view: Int, filter: Filter) -> Text {
  if @rng.chance(0.7) { return "" }
  size = @list(view, filter).size
  edit seen = @seen.views[view]
  seen.lists[Int(filter)].was_announced = true
  seen.most_announced[Int(filter)] = max(seen.most_announced[Int(filter)], size)
  @note_if_whole(view)
  "{size}"
}

fn Game.begin_edit(edit self) {
  for edit view in @seen.views {
    view.predates_edit = true
    for edit list in view.lists { list = Progress {} }
  }
}

fn Game.rewrite_table(edit self) {
  @begin_edit()
  entries = @new_entries()
  @tables[@rng.below(shared_tables)] = entries
}

// The name may be new to the table.
fn Game.assign(edit self) {
  handle = @rng.choice(@known.keys()) else return
  (view, name) = (@handles[handle - 1], @pick(names))
  call = @ask("setVariable", "\"variablesReference\":{handle},\"name\":\"{name}\"")
  @edits.push(call)
  @begin_edit()
  slot = @new_slot(name)
  @tables[@seen.views[view].of_table][name] = slot
  body = recorder.fields(@show(view, name))
  @reply(call, body)
}

// A console command rewrites a shared table, and may then fail.
fn Game.evaluate(edit self, frame: Frame, context: Str) {
  (name, is_in_frame) = (@pick(["a", "p"]), @rng.chance(0.5))
  var arguments = "\"expression\":\"{name}\",\"context\":\"{context}\""
  if is_in_frame { arguments.add(",\"frameId\":{frame.id}") }
  call = @ask("evaluate", arguments)
  if context == "repl" {
    @edits.push(call)
    @rewrite_table()
    if @rng.chance(0.3) {
      @left_out.push(call.seq)
      return @reply(call, none)
    }
  }

  view = if is_in_frame { frame.watches } else { 0 }
  slot = @new_slot(name)
  _ = @tables[@seen.views[view].of_table].get_or_insert(name, slot)
  body = recorder.fields(@show(view, name)).replace(`"value"`, `"result"`)
  @reply(call, body)
}

// Returns the lines below the heading that starts with `heading`.
pub fn Played.section(self, heading: Str) -> List<Text> {
  found = @report.split_text("\n\n").first_where(each => each.starts_with(heading)) else return []
  found.lines()[1..].map(line => copy line)
}
