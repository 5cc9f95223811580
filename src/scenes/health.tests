// The health check.
import tasks
import server/scenarios { anonymous, consistently, set_peer, silence_connections, wait }
import ../main
import ./harness { admin, with_server }

with main

fn health() -> Int { anonymous().with_timeout(10s).get("/healthz").status() }

test "the health check fails while the database is unreachable, and passes once it's back" {
  with_server(() => {
    // This fills the pool with connections for the outage to spoil.
    _ = tasks.map_index(20, _ => admin().get("/units"))
    expect health() == 200
    outage = each<scenarios.PeerResponse>(:down, :stall, :drop)
    set_peer("sql", outage, optional: true)  // A short one may see no new connection.
    if outage is :stall { silence_connections("sql") }
    wait(1s)
    expect health() == 503 and consistently(each(1s, 1m), () => health() == 503)

    set_peer("sql", :ok)
    wait(1s)
    expect health() == 200 and consistently(20s, () => health() == 200)
    expect admin().get("/units").status() == 200
  })
}
