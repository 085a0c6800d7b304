import ./night { blow }
import ./nights { with_one_stall_lit }

test "each flame's story has its parent and its end" {
  var night = with_one_stall_lit()
  blow(edit night, ticks: 60 * 60)
  expect of_flame(night, 0) == "At 10:00 pm, the match lit the shrine. It saw the dawn."
  expect of_flame(night, 1) == "At 10:04 pm, the shrine lit your taper. It burned down at 11:34 pm."
  expect of_night(night) == "One match lasted the night, and left 2 flames burning."

  blow(edit night, speed: 500.0, ticks: 67)
  expect of_flame(night, 2)
    == "At 10:06 pm, your taper lit the plums stall. It blew out at 12:09 am."
  expect of_night(night) == "The last flame died at 12:09 am."
}
