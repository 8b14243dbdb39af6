import ./grid { Tile }

const cliff = Source.echo(radio.Face { rock: Tile { x: 0, y: 0 }, side: :south })

test mark {
  :counts, :true, :true     => :right
  :counts, :true, cliff     => :wrong
  :counts, :true, none      => :wrong
  :counts, :echo, :true     => :wrong
  :counts, :echo, cliff     => :right
  :counts, :echo, none      => :wrong
  :pinned, :true, :true     => :not_counted
  :repeats(0), :true, cliff => :not_counted
  :uncalled, none, none     => :uncalled
}

test "the calls are added up first, and then held between -200 and 200" {
  (right, wrong, points) = each((8, 0, 200), (9, 0, 200), (0, 9, -200), (10, 3, 175), (2, 12, -200))
  marks =
    List.filled(right, Mark.right) + [:uncalled, :not_counted] + List.filled(wrong, Mark.wrong)
  expect for_a_win(30, 100, marks) == Score { find: 500, daylight: 150, calls: points }
}
