import server/scenarios { anonymous }
import ../share/paper { paper_of }
import ./account { signed_in }
import ./main { play }
import ./people { invited }

with scenarios

test "only a chair can add a draft" {
  play(() => {
    adding = Server.drafts.add(paper_of("Where to?", ["Lake", "Zoo"]))
    _ = signed_in("chair").send(adding)
    expect invited("ann").0.send(adding) fails e and e.kind is :forbidden
    expect anonymous().send(adding) fails e and e.kind is :signed_out
  })
}
