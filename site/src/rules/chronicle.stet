// One family of flames, over one night or several. The flame that the shrine keeps through a day is
// the last night's and the next one's, and here it has one number. Ticks count from the match.
import ./annal { Annal }
import ./family { Family }
import ./fire { Death, Flame, is_one_family }
import ./night { Owner, ticks_an_hour }

pub const ticks_a_day = 24 * ticks_an_hour

// One of the nights. Its first flame is number `root` here, and `offset` is added to the others'.
pub data Chapter { annal: Annal, root: Size, offset: Size }

pub fn Chapter.number_of(self, id: Int) -> Int {
  if id == 0 { @root } else { @offset + id }
}

pub type Chronicle {
  pub readonly chapters: List<Chapter>,
  pub readonly flames: List<Flame>,
  owners: List<Owner>,
  // The flame that was on the shrine when the latest night ended.
  pub readonly shrine_flame: Int?,
}
  claim @flames.size > 0 and is_one_family(@flames)
  claim every flame in @flames {
    0 <= flame.candle < @owners.size and flame.born <= @chapters.size * ticks_a_day
  }
  claim if @shrine_flame is some(id) { 0 <= id < @flames.size and @flames[id].death is none }
  // Each flame that a night lit has the parent that it had there.
  claim every chapter in @chapters { is_told(chapter, @flames) }
  // Each night begins with the flame that the one before left on the shrine, and its others are
  // new.
  claim @chapters.size > 0 and @chapters[0].root == 0 and @chapters[0].offset == 0
  claim every at in 1..@chapters.size {
    is_left_by(@chapters[at - 1], @chapters[at].root, @chapters[at].offset + 1)
  }
  claim is_left_by(@chapters[@chapters.size - 1], @shrine_flame, @flames.size)

spec fn is_told(chapter: Chapter, flames: [Flame]) -> Bool {
  told = chapter.annal.flames
  chapter.offset + told.size <= flames.size and every id in 1..told.size {
    told[id].parent is some(parent)
      and flames[chapter.offset + id].parent
        == if parent == 0 { chapter.root } else { chapter.offset + parent }
  }
}

spec fn is_left_by(chapter: Chapter, kept: Int?, flame_count: Int) -> Bool {
  flame_count == chapter.offset + chapter.annal.flames.size and match chapter.annal.shrine_flame {
    none => kept is none
    some(id) => kept == if id == 0 { chapter.root } else { chapter.offset + id }
  }
}

// Every night but the last has to have left the shrine alight.
pub fn Chronicle.new(nights: [Annal]) -> Chronicle {
  require nights.size > 0, every at in 0..nights.size - 1 { nights[at].shrine_flame is not none }
  claim result.chapters.size == nights.size
  claim every at, night in nights { result.chapters[at].annal == night }
  claim if nights.size == 1 { result.flames == nights[0].flames }

  // No flame is left out, and none is counted twice.
  claim result.flames.size == 1 + nights.sum(night => night.flames.size - 1)

  first = nights[0]
  var chronicle = Chronicle {
    chapters: [Chapter { annal: first, root: 0, offset: 0 }],
    flames: first.flames,
    owners: first.owners,
    shrine_flame: first.shrine_flame,
  }

  for at in 1..nights.size { chronicle.add(nights[at]) }
  chronicle
}

fn Chronicle.add(edit self, night: Annal) {
  root = @shrine_flame else panic("a night follows only one that left the shrine alight")
  chapter = Chapter { annal: night, root, offset: @flames.size - 1 }
  dusk = @chapters.size * ticks_a_day

  @flames[root].death = delayed(night.flames[0].death, dusk)
  for id in 1..night.flames.size {
    flame = night.flames[id]
    @flames.push(Flame {
      candle: @owners.size + flame.candle,
      parent: flame.parent.map(parent => chapter.number_of(parent)),
      born: dusk + flame.born,
      death: delayed(flame.death, dusk),
    })
  }

  @owners.extend(night.owners)
  @shrine_flame = night.shrine_flame.map(id => chapter.number_of(id))
  @chapters.push(chapter)
}

fn delayed(death: Death?, ticks: Int) -> Death? {
  death.map(end => Death { ..end, tick: end.tick + ticks })
}

pub fn Chronicle.last_night(self) -> read Annal { @chapters[@chapters.size - 1].annal }

pub fn Chronicle.owner_of_flame(self, id: Int) -> Owner { @owners[@flames[id].candle] }

pub fn Chronicle.lineage(self, id: Int) -> List<Int> {
  require 0 <= id < @flames.size
  claim result.first() == id and result.last() == 0
  claim every member in result { 0 <= member < @flames.size }
  claim every at in 1..result.size { @flames[result[at - 1]].parent == result[at] }

  fire.lineage(@flames, id)
}

pub fn Chronicle.family(self) -> Family {
  Family(@flames, (@chapters.size - 1) * ticks_a_day + @last_night().ticks)
}

pub data Totals { coins: Int, flames_lit: Int, generations: Int, walkouts: Int }

// These are for one chapter and those after it, but generations count from the match.
pub fn Chronicle.totals(self, from: Size) -> Totals {
  (first, nights, kin) = (@chapters[from], @chapters[from..], @family())

  // A later night's first flame was lit on an earlier one.
  first_lit = if from == 0 { 0 } else { first.offset + 1 }
  Totals {
    coins: nights.sum(chapter => Int(chapter.annal.coins)),
    flames_lit: @flames.size - first_lit,
    generations: max(kin.branches[first.root].generation, kin.generations(from: first_lit)),
    walkouts: nights.sum(chapter => Int(chapter.annal.walkouts)),
  }
}
