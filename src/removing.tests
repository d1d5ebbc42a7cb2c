// A removal, and the investigations that change while the chief engineer is being asked about it.
import test_tabs { css }
import server/scenarios { wait }
import ./budget { approving, team_with }
import ./investigations { editing, open_names, planning_team, proposing }
import ./main { play }
import ./people { invited }

with scenarios, test_tabs

test "a removal doesn't cancel an investigation that was proposed after she was asked" {
  play(() => {
    team = planning_team()
    tab = team.chief.open_tab(team.address("setup"))
    tab.click("Remove Slots")
    expect tab.is_visible("Its 2 scores will be removed too.")
    _ = team.ann.send(proposing(team, "Soak test", "Recovery", ["Slots"], 3))
    wait(each(0s, 5s))  // Her page may have heard of it, or not.
    tab.click("Remove")
    expect tab.texts(css(".options strong")) == ["Slots", "Delta", "USB"]
    expect open_names(team) == ["Power cuts", "Quotes", "Field trial", "Soak test"]
    expect tab.has_text(css("#notices"), "so nothing was removed")

    tab.click("Remove Slots")
    expect tab.is_visible("Its 2 scores will be removed too. This cancels 1 open investigation.")
    _ = team.ann.send(editing(team, "Field trial", "Field trial", 4))
    wait(5s)
    tab.click("Remove")
    expect tab.texts(css(".options strong")) == ["Delta", "USB"]
    expect open_names(team) == ["Power cuts", "Quotes", "Field trial"]
  })
}

test "a removal doesn't cancel an investigation that was approved after she was asked" {
  play(() => {
    (team, (other_chief, _)) = (team_with(5), invited("Cy", :chief))
    (tab, figures) = (team.chief.open_tab(team.address("setup")), team.figures())
    tab.click("Remove Cost")
    expect tab.is_visible("Its 3 scores will be removed too. This cancels 1 open investigation.")
    other_chief.send(approving(team, "Quotes"))
    wait(each(0s, 5s))
    tab.click("Remove")
    expect team.figures() == figures and open_names(team).has("Quotes")
    expect tab.has_text(css("#notices"), "so nothing was removed")
  })
}
