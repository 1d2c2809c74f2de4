// Generated sessions, whose output is cut into events at any character.
import json
import ./blocks { Block, Event, Recorder }
import ./model { Model, Side, Small, Step }
import ./terminal { Terminal }
import ./times { Time }

pub type Gap = Int where 0 <= it <= 2

// A step's output is cut after `cut` characters. `before` and `inside` are the microseconds that
// pass before each of the two pieces.
pub data TimedStep { step: Step, cut: Small, before: Gap, inside: Gap }

pub data Session { columns: Side, rows: Side, steps: List<TimedStep>, spacing: u8 }

pub fn Session.initial(self) -> Terminal { Terminal.new(@columns, @rows) }
pub fn Session.end(self) -> Time { @steps.sum(timed => timed.before + timed.inside) }

pub fn Session.events(self) -> List<Event> {
  var events = List<Event>(), time = 0
  for timed in @steps {
    time += timed.before
    if timed.step is :resize(columns, rows) and timed.cut == 0 {
      time += timed.inside
      events.push(Event { time, change: :resize(columns, rows) })
      continue
    }

    output = timed.step.output()
    head = output.first_bytes(timed.cut)
    events.push(Event { time, change: :output(head) })
    time += timed.inside
    events.push(Event { time, change: :output(output[head.size..]) })
  }

  events
}

pub fn Session.blocks(self) -> List<Block> { @blocks_with(@events(), @spacing) }

// Records other events, in place of the session's own.
pub fn Session.blocks_with(self, events: [Event], spacing: Size) -> List<Block> {
  var recorder = Recorder.new(@initial(), spacing), closed = List<Block>()
  for event in events {
    if recorder.add(event) is some(block) { closed.push(block) }
  }

  closed + [recorder.finish(@end())]
}

// One thing that a model does.
pub type Action = print(Char) | apply(Step)

pub fn Action.apply_to(self, edit expected: Model) {
  match self {
    :print(char) => expected.print(char)
    :apply(step) => expected.apply(step)
  }
}

// Each action, with its time. A character is printed when it arrives, and a control sequence takes
// effect when its last piece does.
pub fn Session.actions(self) -> List<(Int, Action)> {
  var actions = List<(Int, Action)>(), time = 0
  for timed in @steps {
    first_time = time + timed.before
    time = first_time + timed.inside
    output = timed.step.output()
    if timed.step is :print(_) {
      var arrived = 0
      for char in output.chars {
        arrived += char.utf8_size()
        actions.push((if arrived <= timed.cut { first_time } else { time }, :print(char)))
      }
    } else {
      actions.push((if output.size <= timed.cut { first_time } else { time }, :apply(timed.step)))
    }
  }

  actions
}

// Calls `see` at the start, and after each thing that the model does, with the time of that.
pub fn Session.watch(self, see: fn(Int, Model)) {
  var expected = Model(@columns, @rows)
  see(0, expected)
  for (time, action) in @actions() {
    action.apply_to(edit expected)
    see(time, expected)
  }
}

// When the first control that's skipped with a warning is complete.
pub fn Session.first_skip(self) -> Time? {
  at = try @steps.find_where(timed => timed.step is :skipped(_))
  timed = @steps[at]
  end = Session { ..self, steps: @steps[..at + 1] }.end()
  if timed.step.output().size <= timed.cut { end - timed.inside } else { end }
}

// What the model shows at each time from 0 to the end.
pub fn Session.expected_screens(self) -> List<Text> {
  var screens: List<Text> = List.filled(@end() + 1, "")
  @watch((time, expected) => {
    text = expected.text()
    for later in time..screens.size { screens[later] = text }
  })

  screens
}

// The session as an asciicast.
pub fn Session.cast(self) -> Text {
  var text = "\{\"version\": 2, \"width\": {@columns}, \"height\": {@rows}}\n"
  for event in @events() {
    (code, content) = match event.change {
      :output(output) => ("o", json.quote(output))
      :resize(columns, rows) => ("r", "\"{columns}x{rows}\"")
    }

    text.add("[{event.time}e-6, \"{code}\", {content}]\n")
  }

  text
}

// A session that's sure to visit the alternate screen, which few others do with text on both.
pub data Visit {
  before: Session,
  opening: TimedStep,
  during: List<TimedStep>,
  closing: TimedStep,
  after: List<TimedStep>,
  switch: model.Switch,
}

// The session up to the switch to the alternate screen.
pub fn Visit.opened(self) -> Session {
  steps = @before.steps
    + [Step.print(:long), :to_alternate(@switch)].map(step => TimedStep { ..@opening, step })
  Session { ..@before, steps }
}

pub fn Visit.session(self) -> Session {
  closing = TimedStep { ..@closing, step: :to_main(@switch) }
  Session { ..@before, steps: @opened().steps + @during + [closing] + @after }
}

// A session with a word before each of its steps, so that its screens fill, wrap and scroll.
pub fn Session.crowded(self) -> Session {
  steps = @steps.flat_map(timed => {
    word = model.Word.all[(timed.cut + timed.inside) % model.Word.all.size]
    [TimedStep { ..timed, step: :print(word) }, timed]
  })

  Session { ..self, steps }
}

// A session that also scrolls back, by one row or two, before some of its steps.
pub fn Session.paged(self) -> Session {
  steps = @steps.flat_map(timed => {
    back: List<Step> = match (timed.cut + timed.before) % 6 {
      0 => [:go_to(1, 1), :reverse_line_feed]
      1 => [:save, :go_to(1, 1), :reverse_line_feed, :reverse_line_feed, :restore]
      else => []
    }

    back.map(step => TimedStep { ..timed, step }) + [timed]
  })

  Session { ..self, steps }
}

// A session whose window is also narrowed, and perhaps widened again, before some of its steps.
pub fn Session.narrowed(self) -> Session {
  steps = @steps.flat_map(timed => {
    resizes: List<Step> = match (timed.cut + timed.before) % 4 {
      0 => [:resize(2, @rows), :resize(5, @rows)]
      1 => [:resize(3, @rows)]
      else => []
    }

    resizes.map(step => TimedStep { ..timed, step }) + [timed]
  })

  Session { ..self, steps }
}
