// What all the paged lists have in common.
import server/scenarios
import ../main { with_server }
import ./helpers {
  by_product, column, hire, Office, open_office, post_claim, post_table, switch_on,
}

with scenarios

test "each list has just its own items, in order, on page after page" {
  with_server(() => {
    Office { admin, analyst } = open_office()
    (ann, bo) = (hire(admin, "ann", ["motor"]), hire(admin, "bo", ["motor"]))
    tables = List.filled_by(2, _ => switch_on(analyst, by_product))
    ids = List.filled_by(5, i => post_claim(admin, "C{i}", "motor").text_at("id"))
    pet = post_claim(admin, "C5", "pet").text_at("id")
    for handler in [ann, bo, ann] { _ = handler.next("motor") }

    expect column(admin, "/claims", "id") == (ids + [pet]).reversed()
    expect column(admin, "/teams/motor/queue", "id") == [ids[3], ids[4]]
    expect column(bo.client, "/people/{ann.id}/claims", "id") == [ids[0], ids[2]]
    expect column(admin, "/claims/{ids[1]}/history", "action") == ["filed", "claimed"]
    expect column(admin, "/tables", "id") == tables.reversed()
    expect column(admin, "/activations", "table") == tables.reversed()

    replays = "/tables/{post_table(analyst, by_product).text_at("id")}/replays"
    made = List.filled_by(2, _ => analyst.post(replays, "").text_at("id"))
    expect column(analyst, replays, "id") == made.reversed()
  })
}
