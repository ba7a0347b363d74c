// What the page draws. That's the saved roadmap, with whatever an open form or a drag would change.
import ./bars { Lane }
import ./editor
import ./gestures
import ./impact
import ./lending
import ./plan
import ./report { Report }

live roadmap = gestures.pending.map(change => editor.drafted.after(change)) else editor.drafted
live impacts = impact.on_teams(@roadmap, plan.chart)

pub live is_preview = @roadmap != plan.saved
pub live lanes = @impacts.map(impact => Lane(impact, plan.chart))
pub live bars_by_id = Map.of(@lanes.flat_map(lane => lane.bars), bar => (bar.id, bar))
pub live loans = lending.listed(@roadmap.teams, plan.chart)
pub live report = Report(@impacts, plan.quarter)
