import server/scenarios { Reply }
import ./helpers { Person, Plant, refusal, with_plant }

with scenarios

// The welder has called in sick. The painter can weld, and the only spare can only paint.
data Line { shift: Int, weld: Int, paint: Int, welder: Person, painter: Person, spare: Person }

fn set_up(plant: Plant) -> Line {
  (weld, paint, shift) =
    (plant.add_station("Weld", 1), plant.add_station("Paint"), plant.add_shift())
  welder = plant.hire("Ana", [weld])
  painter = plant.hire("Beto", [weld, paint])
  spare = plant.hire("Caro", [paint])
  _ = plant.place(shift, welder, weld)
  _ = plant.place(shift, painter, paint)
  _ = welder.call_in_sick(shift)
  for worker in [painter, spare] { _ = worker.check_in(shift) }
  Line { shift, weld, paint, welder, painter, spare }
}

fn movers(proposal: Reply) -> List<Text> {
  List.filled_by(proposal.int_at("moves.size"), i => proposal.text_at("moves.{i}.worker"))
}

test "a proposal lists the moves in order, and moves nobody" {
  with_plant(plant => {
    line = set_up(plant)
    proposal = plant.propose(line.shift, line.weld)
    expect proposal.json_at("moves.0")
      == `{"worker_id":5,"worker":"Beto","from_station_id":2,"from_station":"Paint","to_station_id":1,"to_station":"Weld"}`
    expect proposal.json_at("moves.1")
      == `{"worker_id":6,"worker":"Caro","from_station_id":null,"from_station":null,"to_station_id":2,"to_station":"Paint"}`
    expect plant.supervisor.client.get("/chains/{proposal.int_at("id")}").body == proposal.body
    expect line.painter.station(line.shift) == line.paint
    expect refusal(plant.propose(line.shift, line.paint)) == "station_filled"
    expect plant.propose(line.shift, 99).status() == 404
  })
}

test "a spare who can weld is proposed alone, once they've checked in" {
  with_plant(plant => {
    line = set_up(plant)
    dani = plant.hire("Dani", [line.weld])
    expect movers(plant.propose(line.shift, line.weld)) == ["Beto", "Caro"]
    _ = dani.check_in(line.shift)
    expect movers(plant.propose(line.shift, line.weld)) == ["Dani"]
  })
}

test "there's no chain through someone who's absent, lapsed or at their limit" {
  with_plant(plant => {
    line = set_up(plant)
    _ = match each(0..3) {
      0 => line.spare.call_in_sick(line.shift)
      1 => plant.qualify(line.painter, line.weld, "2027-02-28")
      else => plant.place(plant.add_shift(day: 2), line.painter, line.weld)
    }

    expect refusal(plant.propose(line.shift, line.weld)) == "no_chain"
  })
}
