import test_tabs { BrowserTab, css, wait }
import ./playing { build_ice_house, draw_road, hurry_to, open_planning, open_with, use_tool }
import ./reading { saved_world, silver }
import ./rules/helpers
import ./rules/opening
import ./rules/saves

with test_tabs

// A column of the table, from its heading down. The labels are column 1.
fn column(tab: BrowserTab, number: Int) -> Text {
  tab.texts(css(".forecast tr > :nth-child({number})")).join(" ")
}

fn verdict(tab: BrowserTab) -> List<Text> {
  wait(50ms)
  tab.texts(css(".plan h2, .verdict p"))
}

const at_the_opening = "As it is 30,160 14,304 16,103 6,771 1,845"

test "an empty plan shows the trade as it is, and a step adds what it would bring" {
  set_time_limit(5m)
  tab = open_planning()
  expect verdict(tab)
    == ["Your plan is empty", "The clock waits. The tools add steps, and build nothing."]
  expect column(tab, 1) == "Next 28 days Made, kg Sold, kg Melted, kg To the city, kg Sales, silver"
  expect column(tab, 2) == at_the_opening and column(tab, 3) == ""

  build_ice_house(tab)
  expect verdict(tab)
    == ["1 step costs 160 silver", "It pays for itself in about 21 days.", "Nothing is unused."]
  expect column(tab, 2) == at_the_opening
  expect column(tab, 3) == "With the plan 30,160 14,626 15,566 8,637 2,063"
  expect column(tab, 4) == "Difference 0 +322 −537 +1,866 +218"

  // Once it's built, that's how things are.
  for button in ["Build it", "Plan"] { tab.click(button) }
  expect column(tab, 2) == "As it is … … … … …" and tab.is_visible("Working it out…")
  wait(50ms)
  expect column(tab, 2) == "As it is 30,160 14,626 15,566 8,637 2,063" and column(tab, 3) == ""
}

test "an ice house that loses silver, and one that nobody comes to, would earn nothing more" {
  set_time_limit(5m)
  tab = open_planning()
  use_tool(tab, "Ice house", 5, 2)
  expect verdict(tab)[1] == "This would earn nothing more."
  expect column(tab, 3) == "With the plan 30,160 14,637 15,510 6,736 1,816"

  tab.click("Undo")
  use_tool(tab, "Ice house", 22, 3)
  expect verdict(tab)[1..] == ["This would earn nothing more.", "1 thing is unused."]
  expect column(tab, 4) == "Difference 0 0 0 0 0"
  tab.click("Discard")
  expect saves.write(saved_world(tab)) == saves.write(opening.new_world())
}

test "after each change, the last plan's figures are gone until the new ones are ready" {
  set_time_limit(5m)
  with_the_road = "With the plan 30,160 16,050 14,270 10,739 2,301"
  tab = open_planning()
  draw_road(tab, 4, 7, 19)
  draw_road(tab, 0, 20, 22)
  use_tool(tab, "Palms", 22, 3)
  expect verdict(tab)
    == ["3 steps cost 124 silver", "It pays for itself in about 8 days.", "3 things are unused."]
  expect column(tab, 3) == with_the_road

  for _ in 0..2 {
    tab.click("Undo")
    expect tab.texts(css(".verdict")) == ["Working it out…"] and column(tab, 2) == at_the_opening
    expect (column(tab, 3), column(tab, 4)) == ("With the plan … … … … …", "Difference … … … … …")
  }

  expect verdict(tab)
    == ["1 step costs 72 silver", "It pays for itself in about 5 days.", "Nothing is unused."]
  expect column(tab, 3) == with_the_road
}

test "a plan that gives back more than it costs, and earns more too, pays at once" {
  set_time_limit(5m)
  tab = open_planning()
  use_tool(tab, "Clear", 6, 6)
  draw_road(tab, 4, 7, 19)
  expect verdict(tab) == ["2 steps cost −8 silver", "It pays at once.", "Nothing is unused."]
  expect column(tab, 2) == at_the_opening and column(tab, 3).ends_with(" 2,134")
  tab.click("Build it")
  expect silver(tab) == 352
}

test "a plan is forecast without the silver for it, and afresh once time has passed" {
  set_time_limit(5m)
  tab = open_planning()
  use_tool(tab, "Pond", 3, 3)
  use_tool(tab, "Pond", 2, 8)
  expect verdict(tab)[..2] == ["2 steps cost 500 silver", "It pays for itself in about 20 days."]
  figures = column(tab, 3)
  expect figures == "With the plan 45,240 21,156 23,120 10,315 2,548"

  tab.click("Put aside")
  hurry_to(tab, "Day 1, 20:00")
  tab.click("Plan")
  expect tab.is_visible("Working it out…") and column(tab, 3) == "With the plan … … … … …"
  wait(50ms)
  expect column(tab, 2) != at_the_opening and column(tab, 3) != figures
  expect not tab.has_text(css(".forecast"), "…")
}

test "filling in a pond is forecast like any other step, and so is moving it" {
  set_time_limit(5m)
  tab = open_planning()
  use_tool(tab, "Clear", 2, 7)
  expect verdict(tab)
    == ["1 step costs −50 silver", "This would earn nothing more.", "Nothing is unused."]
  expect column(tab, 3) == "With the plan 22,620 10,926 12,537 5,130 1,409"

  use_tool(tab, "Pond", 3, 5)
  expect verdict(tab)[0] == "2 steps cost 50 silver"
  expect column(tab, 3) == "With the plan 30,160 15,075 15,228 6,635 1,846"
  tab.click("Build it")
  expect silver(tab) == 294 and saved_world(tab).land.pond_count() == 4
}

test "a plan that fills in one of its own ponds keeps its steps, and needs the silver to dig it" {
  set_time_limit(5m)
  tab = open_planning()
  use_tool(tab, "Pond", 3, 3)
  use_tool(tab, "Pond", 2, 8)
  use_tool(tab, "Clear", 2, 8)
  for button in ["Put aside", "Plan"] { tab.click(button) }
  expect verdict(tab)[0] == "3 steps cost 350 silver" and tab.count(css(".toast")) == 0
  expect column(tab, 3) == "With the plan 37,700 17,439 20,000 8,196 2,139"
  tab.click("Build it")
  expect tab.is_visible("You need 156 more silver.")
}

test "a game that was saved before there were plans has its own forecast" {
  set_time_limit(5m)
  tab = open_with(helpers.save_before_plans)
  tab.click("Plan")
  wait(50ms)
  expect column(tab, 2) == "As it is 30,160 14,626 15,566 8,637 2,063"
}
