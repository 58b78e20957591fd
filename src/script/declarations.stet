// Reads the lines at the top of a script, which declare the game's fields and devices.
part of script

type Declaration =
  | field(name: Text, Kind)
  | pays(story: Text, field: Text, wallet: Text)
  | device(DeviceName)

table plural_of(declaration: Declaration) -> Str {
  :field(_, _)   => "fields"
  :pays(_, _, _) => "paying fields"
  :device(_)     => "devices"
}

// Returns none if the line isn't a declaration.
fn parse_declaration(words: [Str]) -> Declaration? {
  match words {
    ["best", name, word] => {
      goal =
        Goal.from_name(word) else fail mistake("expected highest or lowest, but found '{word}'")
      :field(name, :best(goal))
    }
    ["collection", name] => :field(name, :collection)
    ["total", name] => :field(name, :total)
    ["story", name, _, ..] => :field(name, :story(Plot(parse_settings(words[2..]))))
    ["wallet", name, opening] => :field(name, :wallet(parse_int(opening, 0)))
    ["pays", story, field, wallet] => :pays(story, field, wallet)
    ["device", name] => :device(name)
    else => none
  }
}

type Declarations { fields: Fields = Map(), devices: List<DeviceName> = [] }

fn Declarations.add_pays(edit self, story: Str, field: Str, wallet: Str) {
  at = position_in(plot_of(@fields, story), story, field)
  check_wallet(@fields, wallet)
  edit plot = plot_of(edit @fields, story)
  if plot.pays.has(at) {
    fail mistake("the field '{field}' of '{story}' already pays a wallet")
  }

  check_coins(field, plot.opening.values()[at])
  plot.pays[at] = wallet
}

fn Declarations.add(edit self, take declaration: Declaration) {
  match take declaration {
    :field(name, kind) => {
      if @fields.has(name) { fail mistake("the field '{name}' is already declared") }
      @fields[name] = kind
    }
    :pays(story, field, wallet) => @add_pays(story, field, wallet)
    :device(name) => {
      if @devices.has(name) { fail mistake("the device '{name}' is already declared") }
      @devices.push(name)
    }
  }
}

// Also returns the position of the first line that's left to read.
fn read_declarations(lines: [Str]) -> (Declarations, Int) {
  var declared = Declarations {}
  for at, line in lines {
    {
      words = words_of(line)
      if words.is_empty() { continue }
      declaration = parse_declaration(words) else return (declared, at)
      declared.add(declaration)
    } catch e {
      fail e.on_line(at + 1)
    }
  }

  (declared, lines.size)
}
