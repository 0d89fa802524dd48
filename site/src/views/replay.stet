// The fourth step: each opened pack, played again with today's contents and with the new ones.
import icons { Icon }
import extra/data_table/pagination { Pagination }
import ../rules/forecast { Forecast, replay_pack }
import ../rules/replay { ReplayedPack, Use }
import ../rules/sides { Side }
import ../session
import ./ledger { Ledger }
import ./parts { StepHeader }

const packs_per_page = 60

pub view ReplayStep() {
  var side = Side.first
  var wanted = 0
  live opened = session.study.hospitals.at(@side).opened.size

  // The other hospital, or an Undo, may leave fewer packs than the one that was chosen.
  live chosen: Size = max(0, min(@wanted, @opened - 1))

  <StepHeader
    title="Replay the opened packs"
    detail="Each column is one opened pack, and each row a product. A pack is sufficient only if nothing had to be fetched. Choose one to see where every piece went."
  >
    <div class="segmented" role="group" aria-label="Hospital">
      for choice in Side.all {
        <button aria-pressed={@side == choice} on.click={@side = choice}>
          {session.name_of(choice)}
        </button>
      }
    </div>
    <div class="turner">
      <button
        class="icon"
        aria-label="Previous pack"
        disabled={@chosen == 0}
        on.click={@wanted = @chosen - 1}
      >
        <Icon name={icons.chevron_left}/>
      </button>
      <span role="status">"Pack {@chosen + 1} of {@opened}"</span>
      <button
        class="icon"
        aria-label="Next pack"
        disabled={@chosen + 1 >= @opened}
        on.click={@wanted = @chosen + 1}
      >
        <Icon name={icons.chevron_right}/>
      </button>
    </div>
  </StepHeader>
  <div class="halves">
    <Replay
      title="Today’s pack"
      forecast={session.today.hospitals.at(@side)}
      chosen={@chosen}
      on.choose={@wanted = value}
      class="today"
    />
    <Replay
      title="The new pack"
      forecast={session.planned.hospitals.at(@side)}
      chosen={@chosen}
      on.choose={@wanted = value}
      class="new"
    />
  </div>
  if @opened > packs_per_page {
    <Pagination
      page={@chosen / packs_per_page + 1}
      page_count={@opened.ceil_div(packs_per_page)}
      label="Opened packs"
      on.change={@wanted = (value - 1) * packs_per_page}
      class="pages"
    />
  }
}

view Replay(title: Str, forecast: Forecast, chosen: Size, on.choose: Int, ...section) {
  if chosen >= forecast.opened { return }
  start = chosen - chosen % packs_per_page
  <section class="panel" ...>
    <header>
      <h3>{title}</h3>
      <span class="score">"{forecast.sufficient} of {forecast.opened} sufficient"</span>
    </header>
    <div class="matrix">
      <div class="names" aria-hidden="true">
        <b>"Sufficient"</b>
        for at, item in forecast.items key at { <span>{item.name}</span> }
      </div>
      for at in start..min(start + packs_per_page, forecast.opened) {
        <PackColumn
          pack={replay_pack(forecast.items, at)}
          label="{title}, number {at + 1}"
          is_chosen={at == chosen}
          on.choose={on.choose(at)}
        />
      }
    </div>
    <p class="legend">
      <span><i class="swatch core"></i>"Sufficient"</span>
      <span><i class="swatch exact"></i>"Just right"</span>
      <span><i class="swatch discarded"></i>"Some discarded"</span>
      <span><i class="swatch fetched"></i>"Some fetched"</span>
    </p>
    <Ledger items={forecast.items} at={chosen} label="{title}, number {chosen + 1}"/>
  </section>
}

type Fate = exact | discarded | fetched

fn fate_of(use: Use) -> Fate {
  if use.fetched > 0 { :fetched } else if use.discarded > 0 { :discarded } else { :exact }
}

// The buttons above reach every pack, so Tab doesn't have to stop at each column.
view PackColumn(pack: ReplayedPack, label: Str, is_chosen: Bool, on.choose) {
  <button
    class="plain pack"
    class.sufficient={pack.is_sufficient()}
    tabindex="-1"
    aria-label={label}
    aria-current={is_chosen}
    on.click={on.choose()}
  >
    <b></b>
    for at, use in pack.uses key at { <i data-fate={fate_of(use)}></i> }
  </button>
}
