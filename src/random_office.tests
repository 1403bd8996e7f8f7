// Offices for the auditor to check, each drawn from a seed.
import random { Rng }
import ./simulation { Reliability }

// The last two columns say which kinds are also tried with moves added, and with cleanings. A seed
// picks one of those by its position, so the order of the rows matters.
pub table Kind  | reliability: Reliability | gets_moves: Bool | gets_cleanings: Bool {
  crowded       | :reliable                | false            | true
  lossy_crowded | :unreliable              | true             | true
  byte_sized    | :unreliable              | false            | true
  evening       | :reliable                | true             | false
  shortage      | :unreliable              | true             | true
  churn         | :unreliable              | false            | true
  slow_churn    | :mended                  | true             | false
  last_minute   | :unreliable              | false            | true
  uneven        | :reliable                | false            | true
  lossy_uneven  | :mended                  | false            | true
  backlog       | :reliable                | false            | false
  last_copies   | :unreliable              | false            | false
}

// Writes the file for an office of this kind.
pub fn Kind.draw(self, seed: Int) -> Text {
  var rng = random.new(seed)
  match self {
    :crowded => crowded(edit rng)
    :lossy_crowded => lossy_crowded(edit rng)
    :byte_sized => lossy_crowded(edit rng).replace("MB", "B")
    :evening => evening(edit rng)
    :shortage => shortage(edit rng)
    :churn => churn(edit rng)
    :slow_churn => churn(edit rng).replace("80Mbps", "8Mbps")  // So that moves save a second.
    :last_minute => last_minute(edit rng)
    :uneven => with_moves(uneven(edit rng), seed)
    :lossy_uneven => with_moves(lossy_uneven(edit rng), seed)
    :backlog => backlog(edit rng)
    :last_copies => last_copies(edit rng)
  }
}

pub fn draw_with_moves(seed: Int) -> Text {
  kinds = Kind.all.filter(kind => kind.gets_moves)

  // `seed % 3` picks the saving.
  with_moves(kinds[seed / 3 % kinds.size].draw(seed), seed)
}

pub fn draw_with_cleanings(seed: Int) -> Text {
  kinds = Kind.all.filter(kind => kind.gets_cleanings)
  with_cleanings(kinds[seed % kinds.size].draw(seed), seed)
}

// Writes the file for a small, crowded office: its disks are tight, and its files have two
// versions.
fn crowded(edit rng: Rng) -> Text {
  var text = "", files = List<(Text, Int)>()
  for number in 0..rng.between(1, 8) {
    (name, size) = ("f{number / 2}@{number % 2}", rng.between(1, 40))
    text.add("file {name} size={size}MB\n")
    files.push((name, size))
  }

  machines = rng.between(1, 5)
  homes = files.map(_ => rng.below(machines))
  for number in 0..machines {
    var originals = List<Text>(), disk = rng.between(1, 100)
    for at, (name, size) in files {
      if rng.chance(if homes[at] == number { 0.95 } else { 0.1 }) {
        originals.push(name)
        disk += size
      }
    }

    text.add(
      "machine m{number} disk={disk}MB link={rng.between(4, 80)}Mbps has={originals.join(",")}\n"
    )
  }

  for number in 0..rng.between(1, 12) {
    needs = rng.sample(files, min(rng.between(1, 3), files.size)).map(file => file.0).join(",")
    times = "takes={rng.below(10) * 10}s limit={rng.below(10) * 10}s at={rng.below(4) * 30}s"
    text.add("view v{number} needs={needs} {times}\n")
  }

  text
}

fn lossy_crowded(edit rng: Rng) -> Text {
  var text = crowded(edit rng)
  text.add(
    "network loss={rng.below(70)}% duplicates={rng.below(50)}% delay=1ms..{1 << rng.below(14)}ms\n"
  )
  with_outages(text, edit rng, begin_within: 240s, chance_of_return: 0.85, max_doublings: 8)
}

// Writes the file for an evening's views, listed project by project. Each machine starts with the
// models of up to two projects, and many views reach their limits at the same moment.
fn evening(edit rng: Rng) -> Text {
  var text = ""
  projects = List.filled_by(4, number => "p{number}@1")
  for project in projects { text.add("file {project} size={rng.between(10, 90)}MB\n") }
  for number in 0..10 {
    models = rng.sample(projects, rng.between(0, 2)).join(",")
    text.add("machine m{number} disk=1GB link={rng.between(8, 80)}Mbps has={models}\n")
  }

  for at, project in projects {
    for number in 0..rng.between(2, 7) {
      times = "takes={rng.between(1, 6) * 10}s limit={rng.below(3) * 30}s"
      text.add("view v{at}-{number} needs={project} {times}\n")
    }
  }

  text
}

// Writes the file for an office where old files spread to small disks, and their originals are then
// lost. Views of new files compete for those disks before the old ones are wanted again.
fn shortage(edit rng: Rng) -> Text {
  var text = ""
  for number in 0..2 {
    for age in ["old", "new"] {
      text.add("file {age}@{number} size={rng.between(10, 20)}MB\n")
    }
  }

  text.add("machine archive disk=40MB link=800Mbps has=old@0,old@1\noff archive at=60s\n")
  text.add("machine store disk=40MB link=800Mbps has=new@0,new@1\n")
  for number in 0..rng.between(2, 5) {
    text.add("machine m{number} disk={rng.between(20, 45)}MB link=80Mbps\n")
    if rng.chance(0.2) {
      text.add("unplug m{number} at={rng.between(70, 130)}s for=40s\n")
    }
  }

  for number in 0..rng.between(4, 8) {
    limit = if rng.chance(0.1) { "0s" } else { "10m" }
    text.add("view early{number} needs=old@{rng.below(2)} takes=10s limit=0s\n")
    text.add(
      "view new{number} needs=new@{rng.below(2)} takes=1m limit={limit} at={rng.between(100, 102)}s\n"
    )
  }

  for number in 0..2 {
    text.add("view late{number} needs=old@{number} takes=10s limit=10m at=4m\n")
  }

  text.add("network loss={rng.below(3) * 20}% delay=1ms..{1 << rng.below(12)}ms\n")
  text
}

// Writes the file for an office whose small disks are busy, and may have the last copies of old
// files, when `roof` weighs them against a slow machine. Nothing that happens later delays it. In a
// rare office, such as seed 1016's, a copy stops being the last one and it starts sooner.
fn last_copies(edit rng: Rng) -> Text {
  var text = ""
  for number in 0..3 {
    text.add("file old@{number} size={rng.between(1, 2) * 10}MB\n")
  }

  text.add("""
    file new@1 size=20MB
    machine archive disk=60MB link=800Mbps has=old@0,old@1,old@2
    machine store disk=20MB link=800Mbps has=new@1
    machine slow disk=1GB link=400kbps
    view first needs=old@0 takes=30s limit=0s
    view long needs=new@1 takes=10m limit=0s
    view roof needs=new@1 takes=10s limit=1h at=90s
    off archive at=60s

    """)

  for number in 0..rng.between(1, 3) {
    text.add("machine m{number} disk={rng.between(2, 4) * 10}MB link=80Mbps\n")
    text.add("view early{number} needs=old@{rng.below(3)} takes={rng.between(2, 6)}m limit=0s\n")
  }

  // This one may be making another copy by then.
  if rng.chance(0.5) {
    text.add("machine helper disk=20MB link={rng.between(1, 3) * 500}kbps\n")
    text.add("view middle needs=old@{rng.below(3)} takes=5m limit=0s at=85s\n")
  }

  for number in 0..rng.below(4) {
    text.add("view late{number} needs=old@{rng.below(3)} takes=10s limit=1h at=10m\n")
  }

  text
}

// Writes the file for an office whose views all wait, in no useful order, beside a laptop. No
// project is worth copying, and only `m0` has room for the textures that some views need. Nothing
// that happens later is a surprise.
fn backlog(edit rng: Rng) -> Text {
  var text = ""
  (projects, textures) = (["p0@1", "p1@1", "p2@1"], ["t0@1", "t1@1", "t2@1"])
  for project in projects { text.add("file {project} size=100GB\n") }
  for texture in textures { text.add("file {texture} size={rng.between(1, 9) * 10}MB\n") }
  text.add("""
    machine store disk=1GB link=80Mbps has=t0@1,t1@1,t2@1
    machine laptop disk=1TB link=1Mbps
    machine m0 disk=1TB link=80Mbps has=p0@1,p1@1,p2@1
    view first needs=p0@1 takes={rng.between(10, 60)}s limit=0s

    """)

  for number in 1..rng.between(1, 3) {
    models = rng.sample(projects, rng.between(1, 2))
    text.add("machine m{number} disk={models.size * 100}GB link=80Mbps has={models.join(",")}\n")
  }

  for number in 0..rng.between(3, 12) {
    needs = (rng.sample(projects, 1) + rng.sample(textures, rng.below(3))).join(",")
    text.add("view v{number} needs={needs} takes={rng.between(10_000, 90_000)}ms limit=8h\n")
  }

  text
}

// Writes the file for an office that loses most of its messages. Its sources are busy and often
// seem gone, so its small disks are given one view after another before they're heard from.
fn churn(edit rng: Rng) -> Text {
  var text = ""
  for number in 0..3 {
    size = rng.between(1, 3)
    text.add("file f{number}@1 size={size}MB\n")
    text.add("machine home{number} disk={size}MB link=80Mbps has=f{number}@1\n")
    text.add("view long{number} needs=f{number}@1 takes=5m limit=0s\n")
  }

  for number in 0..rng.between(1, 2) {
    text.add("machine m{number} disk={rng.between(3, 5)}MB link=80Mbps\n")
  }

  for number in 0..rng.between(6, 12) {
    needs = "f{rng.below(3)}@1"
    text.add("view v{number} needs={needs} takes={rng.below(3)}s limit={rng.below(2) * 10}m\n")
  }

  text.add("network loss={rng.between(70, 90)}% delay=1ms..{1 << rng.below(13)}ms\n")
  text
}

// Writes the file for an office whose originals are lost as overdue views clear their last copies.
// Its messages are slow, so many are still on their way when the disks run out of files.
fn last_minute(edit rng: Rng) -> Text {
  """
    file old@1 size=1MB
    file new@1 size=1MB
    machine archive disk=1MB link=80Mbps has=old@1
    machine store disk=1MB link=80Mbps has=new@1
    machine m0 disk=1MB link=80Mbps
    machine m1 disk=1MB link=80Mbps
    view early0 needs=old@1 takes=1s limit=0s
    view early1 needs=old@1 takes=1s limit=0s
    view late0 needs=old@1 takes={rng.below(3)}s limit=0s at=200s
    view late1 needs=old@1 takes={rng.below(3)}s limit=0s at=200s
    view new0 needs=new@1 takes=20s limit=0s at=200s
    view new1 needs=new@1 takes=0s limit=0s at={rng.between(200, 210)}s
    off archive at=100s
    off store at={rng.between(205, 225)}s
    network loss={rng.below(2) * 30}% delay=1ms..{rng.between(5, 20)}s
    """
}

// Writes the file for an office whose views are sent to slow machines while the fast ones are
// briefly busy. It has few sizes and speeds, so that savings tie, and its disks are tight.
fn uneven(edit rng: Rng) -> Text {
  var text = ""
  files = List.filled_by(rng.between(1, 4), number => "f{number}@1")
  for file in files { text.add("file {file} size={rng.between(1, 2) * 8}MB\n") }
  machines = rng.between(3, 7)
  for number in 0..machines {
    original = files.get(number) else ""
    link = 1 << (rng.below(4) * 2)
    text.add("machine m{number} disk={rng.between(2, 6) * 8}MB link={link}Mbps has={original}\n")
  }

  for number in 0..rng.between(3, 12) {
    needs = rng.sample(files, min(rng.between(1, 2), files.size)).join(",")
    times = "takes={rng.below(4) * 5}s limit={rng.below(3) / 2 * 2}m at={rng.below(3) * 20}s"
    text.add("view v{number} needs={needs} {times}\n")
  }

  text
}

fn lossy_uneven(edit rng: Rng) -> Text {
  var text = uneven(edit rng)
  delay = "1ms..{1 << rng.below(14)}ms"
  text.add("network loss={rng.below(85)}% duplicates={rng.below(50)}% delay={delay}\n")
  with_outages(text, edit rng, begin_within: 120s, chance_of_return: 0.8, max_doublings: 7)
}

// Adds up to five outages. One that ends lasts a second, doubled up to `max_doublings` times.
fn with_outages(
  text: Str,
  edit rng: Rng,
  begin_within: Duration,
  chance_of_return: F64,
  max_doublings: Int,
) -> Text {
  var lines = "{text}"
  names = machine_names(text)
  for _ in 0..rng.below(6) {
    kind = if rng.chance(0.5) { "off" } else { "unplug" }
    length: Text = if rng.chance(chance_of_return) {
      "for={1 << rng.below(max_doublings + 1)}s"
    } else {
      ""
    }

    name = names[rng.below(names.size)]
    lines.add("{kind} {name} at={rng.below(begin_within.seconds())}s {length}\n")
  }

  lines
}

// Adds a line that lets the office's views move.
fn with_moves(text: Str, seed: Int) -> Text { "{text}\nmoves saving={1 << (seed % 3)}s\n" }

// Adds cleanings of the office's machines, in no order. Some share an instant with each other or
// with an outage or a submission, and the rest can fall at any point in a copy.
fn with_cleanings(text: Str, seed: Int) -> Text {
  var rng = random.new(seed + 1), lines = "{text}\n"
  names = machine_names(text)
  for _ in 0..rng.between(1, 30) {
    unit = [1, 1000, 10_000][rng.below(3)]
    lines.add("clean {names[rng.below(names.size)]} at={rng.below(240_000 / unit) * unit}ms\n")
  }

  lines
}

fn machine_names(text: Str) -> List<Str> {
  text.lines()
    .filter(line => line.starts_with("machine "))
    .map(line => { line.words().get(1) else panic("a machine has a name") })
}
