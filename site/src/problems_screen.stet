// The problems at every kiosk, by stage.
import extra/data_table/pagination { Pagination }
import widgets/tabs
import ../../src/problems
import ../../src/rows/problem { Stage }
import ./layout { Shell }
import ./problem_card { ProblemCard }

table when_empty(stage: Stage) -> Str {
  :confirmed    => "No confirmed problem is waiting for you."
  :suspected    => "Nothing is waiting for a second try."
  :follow_up    => "No fix is waiting for a follow-up."
  :not_settled  => "If two second tries can't tell, or can't be done, the failure is listed here."
  :not_repeated => "If a second tester passes what the first one failed, it's listed here."
  :resolved     => "Once a fix has been followed up, it's listed here."
}

view ProblemsScreen(edit stage: Stage = :confirmed, edit page: Int = 1) at "/problems" in Shell {
  live found = await Server.problems.list(@stage, @page)

  <title>"Problems"</title>
  <header>
    <hgroup>
      <h1>"Problems"</h1>
      <p>"One is confirmed when two different testers fail the same item on the same errand."</p>
    </hgroup>
  </header>
  <tabs.Tabs
    id="stages"
    class="stages"
    aria-label="Stages"
    items={Stage.all}
    selected={@stage}
    on.select={(@stage, @page) = (value, 1)}
  >
    view label(tab) { "{tab.label} ({@found.counts[Int(tab)]})" }
  </tabs.Tabs>
  <tabs.Panel id="stages" class="stack">
    if @found.problems.is_empty() { <p class="empty">{when_empty(@stage)}</p> }
    for listed in @found.problems key listed.id { <ProblemCard listed={listed}/> }
    if @found.page_count > 1 {
      <Pagination page={@found.page} page_count={@found.page_count} on.change={@page = value}/>
    }
  </tabs.Panel>
}
