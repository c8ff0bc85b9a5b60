import test_tabs { css }
import server/scenarios
import ./people { invited }
import ./main { play }
import ./topics

test "the board lists the team's topics, but not other people's private ones"
    with scenarios, test_tabs {
  play(() => {
    (ann, bo) = (invited("Ann").0, invited("Bo").0)
    _ = ann.send(Server.topics.start("Desks", "", [], false))
    _ = ann.send(Server.topics.start("Pay", "", [], true))
    expect ann.open_tab("/").texts(css("li")) == ["Pay", "Desks"]
    expect bo.open_tab("/").texts(css("li")) == ["Desks"]
  })
}
