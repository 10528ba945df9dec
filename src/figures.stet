// The figures that a report shows for a line or a subtotal, and the label that they earn.
import json { Json }
import ./money { Money }

pub type Label = on_track | timing | at_risk | overspending

// Only this module can make these, and the claims hold for every one that's sent.
pub type Figures {
  pub readonly original_plan: Money,
  pub readonly revisions: Money,
  pub readonly budget: Money,
  pub readonly budget_to_date: Money,
  pub readonly spent: Money,
  pub readonly gap: Money,  // This is positive if spending is ahead of the plan.
  pub readonly committed: Money,
  pub readonly remaining_plan: Money,
  pub readonly outlook: Money,
  pub readonly headroom: Money,
  pub readonly remaining_forecast: Money,
  pub readonly forecast: Money,
  pub readonly forecast_headroom: Money,
  pub readonly label: Label,
}
  claim @budget == @original_plan + @revisions
  claim @gap == @spent - @budget_to_date
  claim @outlook == @spent + @committed + @remaining_plan
  claim @headroom == @budget - @outlook
  claim @forecast == @spent + @committed + @remaining_forecast
  claim @forecast_headroom == @budget - @forecast
  claim (@label == :timing)
    == (@gap > 0 and @spent + @committed + @remaining_plan <= @budget and @forecast <= @budget)
  claim (@label == :at_risk) == (@outlook <= @budget < @forecast)
  claim (@label == :overspending) == (@spent + @committed + @remaining_plan > @budget)

pub Figures is Json

// What the other figures follow from.
pub data Basis {
  original_plan: Money = 0,
  revisions: Money = 0,
  budget_to_date: Money = 0,
  spent: Money = 0,
  committed: Money = 0,
  remaining_plan: Money = 0,
  remaining_forecast: Money = 0,
}

pub fn Figures.new(basis: Basis) -> Figures {
  Basis {
    original_plan,
    revisions,
    budget_to_date,
    spent,
    committed,
    remaining_plan,
    remaining_forecast,
  } = basis

  budget = original_plan + revisions
  gap = spent - budget_to_date
  outlook = spent + committed + remaining_plan
  headroom = budget - outlook
  forecast = spent + committed + remaining_forecast
  forecast_headroom = budget - forecast

  Figures {
    original_plan,
    revisions,
    budget,
    budget_to_date,
    spent,
    gap,
    committed,
    remaining_plan,
    outlook,
    headroom,
    remaining_forecast,
    forecast,
    forecast_headroom,
    label: label_for(headroom, forecast_headroom, gap),
  }
}

// The outlook comes first, because a hoped-for saving isn't an approved one.
fn label_for(headroom: Money, forecast_headroom: Money, gap: Money) -> Label {
  if headroom < 0 { return :overspending }
  if forecast_headroom < 0 { return :at_risk }
  if gap > 0 { :timing } else { :on_track }
}
