import ./deal { Die }
import ./draft { drafted }
import ./house

fn rehearsed_waits(rolls: [[Wait; 4]; 3], seat: Int, dice: [Die?]) -> List<Int>? {
  aired = try rehearsal(Deal { ..Deal(house.generate(7), :lunch), rolls }, drafted(seat, dice))
  seats.all_gadgets.map(gadget => Int(aired.wait(gadget)))
}

test "a gadget without a guess takes the lowest die that no guess has, from the top card down" {
  rolls: [[Wait; 4]; 3] = [[1, 2, 3, 4], [5, 6, 7, 8], [12, 9, 11, 9]]
  expect rehearsed_waits(rolls, 1, [none, none, 0, 3, 1, 2]) == [2, 3, 1, 8, 6, 7, 9, 9, 11]
  expect rehearsed_waits(rolls, 0, [3, 2, 1, none, 1, none, none, 3, 0])
    == [4, 3, 2, 5, 6, 7, 9, 9, 12]
}

test "there's no rehearsal until your own three dice are placed" {
  expect rehearsed_waits([[1, 2, 3, 4]; 3], 2, [0, 1, 2, 0, 1, 2, 0, 1]) is none
}
