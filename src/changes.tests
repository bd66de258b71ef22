import ./marks
import ./parser

fn parse_thread(body: Str) -> Program { parser.parse("shared x thread a \{ {body} }") }

const gap = Place { site: Site { thread: 0, index: 0 }, kind: :gap }
const first = Place { ..gap, kind: :statement }

fn menu(statement: Str, place: Place) -> Text {
  choices(parse_thread(statement), place).map(each => "{each.mark.name} {each.cost}").join(", ")
}

test menu {
  "load(x)", first               => "acquire 1"
  "load(x, acquire)", first      => ""
  "store(x, 1, relaxed)", first  => "release 1"
  "swap(x, 1)", first            => "acquire 1, release 1, acq_rel 2"
  "add(x, 1, acquire)", first    => "acq_rel 1"
  "cas(x, 0, 1, release)", first => "acq_rel 1"
  "fence(acquire)", first        => "acq_rel 1, full 2"
  "fence(release)", first        => "acq_rel 1, full 2"
  "fence(acq_rel)", first        => "full 1"
  "fence(full)", first           => ""
  "r = 1", first                 => ""
  "load(x, acquire)", gap        => "acquire 2, release 2, acq_rel 3, full 4"
  "fence(acquire)", gap          => ""
  "r = 1", gap                   => ""
  "if 1 \{ load(x) }", gap       => ""
}

test "a fence that was removed can't be strengthened" {
  written = parse_thread("fence(release) store(x, 1)")
  expect choices(marks.without(written, marks.sites(written)), first).is_empty()
}

fn shown(statement: Str, mark: Mark) -> Text {
  place = Place { ..first, site: Site { thread: 0, index: 1 } }
  instruction_at(parse_thread("relaxed = 1 {statement}"), place, mark).text
}

test shown {
  "r = load(x)", :acquire                => "r = load(x, acquire)"
  "load( x , relaxed )", :acquire        => "load( x, acquire)"
  "store(x, (1 + 2))", :release          => "store(x, (1 + 2), release)"
  "store(x, relaxed)", :release          => "store(x, relaxed, release)"
  "store(x, relaxed, relaxed)", :release => "store(x, relaxed, release)"
  "swap(x, // a, b)\n 1)", :acquire      => "swap(x, 1, acquire)"
  "cas(x, 0, relaxed)", :acq_rel         => "cas(x, 0, relaxed, acq_rel)"
  "r = cas(x, 0, 1, acquire)", :acq_rel  => "r = cas(x, 0, 1, acq_rel)"
  "fence(acquire)", :full                => "fence(full)"
}

test "the changed program is the one that its user would write" (is_fenced: [Bool; 7]) {
  source = `
    do { #r = load(x) } while r
    #store(x, 1)
    if r { #add(x, 1) } else if r == 2 { #swap(x, 2) } else { }
    #load(x)
    while r { while r { #r = load(x) } #store(x, 2) }
    `
  written = parse_thread(source.replace("#", ""))
  var new_marks = Map.of_pairs([(first, Mark.acquire)]), edited = copy source, count = 0
  for index, instruction in written.threads[0].code {
    if instruction.action is not :access(_) { continue }
    if is_fenced[count] {
      new_marks[Place { ..gap, site: Site { thread: 0, index } }] = :full
    }

    (before, after) = edited.cut('#')
    edited = before + (if is_fenced[count] { "fence(full) " } else { "" }) + (after else "")
    count += 1
  }

  expected = parse_thread(edited.replace("load(x) } while", "load(x, acquire) } while"))
  expect apply(written, new_marks).threads[0].code.map(each => (each.line, each.action))
    == expected.threads[0].code.map(each => (each.line, each.action))
}
