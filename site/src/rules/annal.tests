import ./fire { Cause }
import ./market { Trade }
import ./night { put_out }
import ./helpers { with_one_stall_lit }

// A night that reached dawn, for other files' tests. The shrine's flame is handed on until it's
// `handed_on` generations younger, and that one lights the taper until `lit` flames have been lit.
pub fn made_up(lit: Size, handed_on: Size = 0, coins: Size = 0) -> Annal {
  require handed_on <= lit and handed_on % 2 == 0

  gap = dawn / (lit + 2)
  flames = List.filled_by(lit + 1, id => Flame {
    candle: if id <= handed_on and id % 2 == 0 { 0 } else { 1 },
    parent: if id == 0 { none } else { min(id - 1, handed_on) },
    born: id * gap,
    death: if id == handed_on { none } else { Death { tick: (id + 1) * gap, cause: :pinched } },
  })

  Annal {
    flames,
    owners: [:shrine, :lamplighter],
    ticks: dawn,
    saw_dawn: true,
    shrine_flame: handed_on,
    coins,
    walkouts: 1,
  }
}

// The same night, but with a stall in the taper's place.
pub fn with_stall(night: Annal, trade: Trade) -> Annal {
  Annal { ..night, owners: [:shrine, :stall(trade)] }
}

// A flame for `of_lives`. Its numbers are in 255ths of what's possible, and it may see the end.
pub data Life { parent: u8, born: u8, span: u8?, trade: Trade }

// A night of any shape and length. The shrine burns throughout, and each life is lit from a flame
// that's burning.
pub fn of_lives(lives: [Life], ticks: Tick) -> Annal {
  var flames: List<Flame> = [Flame { candle: 0, parent: none, born: 0, death: none }]
  var owners: List<Owner> = [:shrine]
  for life in lives.sorted_by(life => life.born) {
    born = ticks * Int(life.born) / 255
    burning = List
      .filled_by(flames.size, id => id)
      .filter(id => (flames[id].death?.tick else ticks) >= born)
    flames.push(Flame {
      candle: owners.size,
      parent: burning[Int(life.parent) % burning.size],
      born,
      death: life.span.map(span => Death {
        tick: born + (ticks - born) * Int(span) / 255,
        cause: :blown_out,
      }),
    })

    owners.push(:stall(life.trade))
  }

  Annal { flames, owners, ticks, saw_dawn: ticks == dawn, shrine_flame: 0, coins: 0, walkouts: 0 }
}

fn causes(night: Annal) -> List<Cause?> { night.flames.map(flame => flame.death?.cause) }

test "dawn ends every flame that's still burning, but for the shrine's" {
  var night = with_one_stall_lit()
  night.pinch_taper()
  var remembered = Annal(night)
  expect causes(remembered) == [none, :pinched, none]
  remembered.end_all_but_the_shrine()
  expect causes(remembered) == [none, :pinched, :dawn] and remembered.shrine_flame == 0
}

test "no other flame is kept in a dark shrine's place" {
  var night = with_one_stall_lit()
  put_out(edit night, :shrine)
  var remembered = Annal(night)
  remembered.end_all_but_the_shrine()
  expect causes(remembered) == [:pinched, :dawn, :dawn] and remembered.shrine_flame is none
}
