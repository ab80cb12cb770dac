// Reads the two kinds of file: a device's models and defaults, and a game's profile.
import ./bindings { Binding, Place }
import ./options { Keyword, Mistake, Options, mistake }
import ./presses { Press }
import ./reserved { masked_reserved, no_reserved_is_masked }

pub data Model { name: Text, buttons: List<Text> }

pub fn Model.can_make(self, press: Press) -> Bool {
  claim result == every button in press.buttons { @buttons.has(button) }

  press.buttons.all(button => @buttons.has(button))
}

pub data Device {
  models: List<Model>,
  modes: List<Text>,
  exclusive: Set<Text>,
  start: Text,
  menu: Text,  // The mode that is the system menu.
  bindings: List<Binding>,
}

pub data Game {
  modes: List<Text> = [],        // Those that it adds to the device's.
  exclusive: Set<Text> = Set(),  // Those that it marks, which may include one of the device's.
  start: Text? = none,
  bindings: List<Binding> = [],
}

// Each message begins with the place that it's about.
pub data Invalid { messages: List<Text> }

pub fn Device.parse(file: Str, text: Str) -> Device {
  claim if succeeds { no_reserved_is_masked(result.bindings) }

  var draft = Draft { kind: :device }
  draft.read(file, text)

  if draft.models.is_empty() { fail Invalid { messages: ["{file}: no model is declared"] } }
  start = draft.start else fail Invalid { messages: ["{file}: no mode is marked \"start\""] }
  menu = draft.menu else fail Invalid { messages: ["{file}: no mode is marked \"menu\""] }

  messages = masked_reserved(draft.bindings)
  if not messages.is_empty() { fail Invalid { messages } }
  Device {
    models: draft.models,
    modes: draft.modes.keys(),
    exclusive: draft.exclusive,
    start,
    menu,
    bindings: draft.bindings,
  }
}

pub fn Game.parse(file: Str, text: Str, device: Device) -> Game {
  claim if succeeds { not result.exclusive.has(device.menu) }

  inherited = Inherited { modes: Set.of(device.modes), menu: device.menu }
  var draft = Draft { kind: :game(inherited), models: device.models }
  draft.read(file, text)

  modes = draft.modes.difference(inherited.modes).keys()
  Game { modes, exclusive: draft.exclusive, start: draft.start, bindings: draft.bindings }
}

// The device's modes, which a game's profile may use without declaring them.
data Inherited { modes: Set<Text>, menu: Text }

type FileKind = device | game(Inherited)

// What has been read of a file so far.
type Draft {
  kind: FileKind,
  models: List<Model> = [],
  modes: Set<Text> = Set(),
  exclusive: Set<Text> = Set(),
  start: Text? = none,
  menu: Text? = none,
  bindings: List<Binding> = [],
}
  claim if @kind is :game(inherited) { not @exclusive.has(inherited.menu) }

fn Draft.inherits(self, mode: Text) -> Bool {
  @kind is :game(inherited) and inherited.modes.has(mode)
}

const device_only: List<Keyword> = [:model, :menu, :reserved]

fn Draft.read(edit self, file: Str, text: Str) {
  var messages = List<Text>()
  for index, line in text.trim_prefix("\u{feff}").lines() {
    place = Place { file, line: index + 1 }
    @add(line, place) catch e { messages.push("{place.describe()}: {e.message}") }
  }

  // Names are checked last, since they may be declared further down. After a bad line they aren't
  // checked at all, since that line may be the declaration.
  if messages.is_empty() {
    messages = @bindings.flat_map(binding => @unknown_names(binding))
  }

  if not messages.is_empty() { fail Invalid { messages } }
}

// A comment mustn't hide options by accident. So "#" inside a word starts none, and a file that
// would read as one long comment, for its odd line endings or because it's damaged, is refused.
fn without_comment(line: Str) -> Str {
  if line.trim().has('\r') {
    fail Mistake { message: "lines have to end with LF or CR LF" }
  }

  for at, byte in line.bytes {
    if byte == '#' and (at == 0 or line[at - 1].is_space()) {
      check_comment(line[at..].trim())
      return line[..at]
    }
  }

  line
}

fn check_comment(comment: Str) {
  for c in comment.chars {
    if c != '\t' and c is '\0'..='\u{1f}' | '\u{7f}'..='\u{9f}' | '\u{2028}' | '\u{2029}' {
      code = Int(c).hex(4).upper_ascii()
      fail Mistake { message: "the comment has a control character or a line break, U+{code}" }
    }
  }
}

fn Draft.add(edit self, line: Str, place: Place) {
  content = without_comment(line).trim()
  if content.is_empty() { return }

  options = Options.parse(content)
  for key in device_only {
    if options.has(key) and @kind is :game(_) { fail mistake(key, "belongs in the device's file") }
  }

  if options.has(:tap) or options.has(:hold) {
    @bindings.push(Binding.parse(options, place))
  } else if options.has(:mode) {
    @add_mode(options)
  } else if options.has(:model) {
    @add_model(options)
  } else {
    fail Mistake { message: `a line needs "tap", "hold", "mode" or "model"` }
  }
}

fn Draft.add_model(edit self, options: Options) {
  options.allow_only(:model, [:buttons])
  name = options.name(:model)
  if @models.any(model => model.name == name) {
    fail Mistake { message: "model {name} is already declared" }
  }

  @models.push(Model { name, buttons: options.names(:buttons) })
}

fn Draft.add_mode(edit self, options: Options) {
  options.allow_only(:mode, [:start, :menu, :exclusive])
  name = options.name(:mode)

  // A game names one of the device's modes again only to start there.
  if not @modes.add(name) or (@inherits(name) and not options.has(:start)) {
    fail Mistake { message: "mode {name} is already declared" }
  }

  if options.has(:start) { mark(edit @start, :start, name) }
  if options.has(:menu) { mark(edit @menu, :menu, name) }
  if options.has(:exclusive) {
    if @kind is :game(inherited) and inherited.menu == name {
      fail mistake(:exclusive, "on the system menu belongs in the device's file")
    }

    @exclusive.add(name)
  }
}

fn mark(edit marked: Text?, flag: Keyword, mode: Str) {
  if marked is some(earlier) { fail mistake(flag, "is already on mode {earlier}") }
  marked = mode
}

fn Draft.unknown_names(self, binding: Binding) -> List<Text> {
  var messages = List<Text>()
  for button in binding.press.buttons {
    if @models.any(model => model.buttons.has(button)) { continue }
    messages.push("{binding.place.describe()}: no model has the button {button}")
  }

  var modes = copy binding.modes else []
  if binding.move?.target() is some(target) { modes.push_unique(target) }
  for mode in modes {
    if @modes.has(mode) or @inherits(mode) { continue }
    messages.push("{binding.place.describe()}: mode {mode} isn't declared")
  }

  messages
}
