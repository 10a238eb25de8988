// A letter, and what its couriers can do to it. Weights are in drams of wax.

pub table Gate | emblem: Str | title: Str {
  crown        | "Crown"     | "Crown Gate"
  raven        | "Raven"     | "Raven Gate"
  river        | "River"     | "River Gate"
  rose         | "Rose"      | "Rose Gate"
}

pub const max_wax = 5

pub type Wax = Int where 1 <= it <= max_wax, "Use from 1 to 5 drams of wax."

// Each of a letter's two couriers can add a dram.
pub type Weight = Int where 1 <= it <= max_wax + 2, "A letter weighs from 1 to 7 drams."

// The four hands that a letter passes through, in order.
pub type Post = sender | first_courier | second_courier | recipient

pub fn Post.is_courier(self) -> Bool { self is :first_courier | :second_courier }

// The most that a letter can weigh when it comes into these hands.
pub table Post.heaviest(self) -> Int {
  :sender or :first_courier => max_wax
  :second_courier           => max_wax + 1
  :recipient                => max_wax + 2
}

// A letter as its sender sealed it.
pub data Original { gate: Gate, wax: Wax }

// What a courier did with a letter. There's no way to forge one and leave it unopened.
pub type Handling = unopened | opened | forged(Gate)

pub fn Handling.added_wax(self) -> Int {
  if self is :unopened { 0 } else { 1 }
}

pub fn Handling.forged_gate(self) -> Gate? {
  if self is :forged(gate) { gate } else { none }
}

// A letter's weight and gate aren't kept. They follow from what was done to it.
pub data Letter { original: Original, first: Handling = :unopened, second: Handling = :unopened }

pub fn Letter.handling_at(self, post: Post) -> Handling {
  match post {
    :first_courier => @first
    :second_courier => @second
    :sender | :recipient => :unopened
  }
}

// What it weighed when it came into these hands.
pub fn Letter.weight_at(self, post: Post) -> Weight {
  // Each opening before that has added one dram, whether or not it was a forgery.
  claim result
    == @original.wax + Post.all.count(
      earlier => Int(earlier) < Int(post) and @handling_at(earlier) is not :unopened
    )

  match post {
    :sender | :first_courier => @original.wax
    :second_courier => @original.wax + @first.added_wax()
    :recipient => @original.wax + @first.added_wax() + @second.added_wax()
  }
}

// The gate that it named when it came into these hands.
pub fn Letter.gate_at(self, post: Post) -> Gate {
  match post {
    :sender | :first_courier => @original.gate
    :second_courier => @first.forged_gate() else @original.gate
    :recipient => @second.forged_gate() else @first.forged_gate() else @original.gate
  }
}

pub fn Letter.is_forged(self) -> Bool {
  // Only the last gate that was written in it counts.
  claim result == match (@first, @second) {
    (_, :forged(gate)) => gate != @original.gate
    (:forged(gate), _) => gate != @original.gate
    else => false
  }

  @gate_at(:recipient) != @original.gate
}

// What one handler knows of a letter, or says that they know. `weight` is what it weighed when it
// came to them. `gate` is what they read, so it's none for a courier who didn't open it.
pub data Account { weight: Weight, gate: Gate? }

pub fn Letter.account_at(self, post: Post) -> Account {
  claim (result.gate is none) == (post.is_courier() and @handling_at(post) is :unopened)

  is_sealed = post.is_courier() and @handling_at(post) is :unopened
  Account { weight: @weight_at(post), gate: if is_sealed { none } else { @gate_at(post) } }
}

// What the letter must have weighed when it left them, if their account is true.
pub fn Account.weight_after(self, post: Post) -> Int {
  if post.is_courier() and @gate is not none { @weight + 1 } else { @weight }
}
