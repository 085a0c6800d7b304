import ./annal { Annal, made_up }
import ./night { blow }
import ./helpers { with_one_stall_lit }

test "each flame's story has its parent and its end" {
  var night = with_one_stall_lit()
  blow(edit night, ticks: 60 * 60)
  expect of_flame(Chronicle([Annal(night)]), 0)
    == "At 10:00 pm, the match lit the shrine. It saw the dawn."
  expect of_flame(Chronicle([Annal(night)]), 1)
    == "At 10:04 pm, the shrine lit your taper. It burned down at 11:34 pm."
  expect of_night(night) == "One match lasted the night, and left 2 flames burning."

  blow(edit night, speed: 500.0, ticks: 67)
  expect of_flame(Chronicle([Annal(night)]), 2)
    == "At 10:06 pm, your taper lit the plums stall. It blew out at 12:09 am."
  expect of_night(night) == "The last flame died at 12:09 am."
}

test "over several nights, a story says which night each thing happened on" {
  var second = Annal(with_one_stall_lit())
  second.end_all_but_the_shrine()
  chronicle = Chronicle([made_up(2, handed_on: 2), second, made_up(2, handed_on: 2)])
  expect of_flame(chronicle, 2)
    == "At 2:00 am on night 1, your taper lit the shrine. It was pinched out at 12:00 am on night 3."
  expect of_flame(chronicle, 4).starts_with(
    "At 10:06 pm on night 2, your taper lit the plums stall. It ended with the dawn at"
  )
}
