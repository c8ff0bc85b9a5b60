// A topic's history through lost replies and crashes.
import calls { Seen }
import test_tabs { css }
import server/scenarios { kill, start, wait }
import ./main { play }
import ./office { hire }
import ./responses

with scenarios

test "a recap is posted once, whatever the network does" with test_tabs {
  play(() => {
    ann = hire("Ann")
    tab = ann.write_recap(ann.start("Desks", []))
    tab.set_network(each(:lost_request(1), :lost_reply(1), :repeat(5s)))
    tab.click("Post the recap")
    wait(45s)
    expect tab.count(css(".recap")) == 1 and not tab.is_visible("Post the recap")
  })
}

test "a response is saved once, even if the server crashes or its disk fails" {
  play(() => {
    (ann, bo, cy) = (hire("Ann"), hire("Bo"), hire("Cy"))
    desks = ann.start("Desks", [bo, cy])
    ann.recap(desks, [ann])
    reply = Server.responses.reply(Seen.of(bo.thread(desks).prompt), "Good.")
    same_call = bo.client.with_header("idempotency-key", "first-reply")
    _ = simulate(() => same_call.post_call(reply))
    same_call.send(reply)
    kill()
    start([])
    expect ann.thread(desks).posts.count(post => post.happening is :reply(_)) == 1
    expect ann.awaited(desks) == ["Cy"]
  })
}
