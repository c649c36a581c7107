// What's worked out from the current design, once for all the views that show it.
import ./clash { find_clash }
import ./closeness { find_close_pair }
import ./folded { Folded }
import ./form { Form }
import ./pattern { Pattern }
import ./studio

pub live sheet = studio.current.sheet()
pub live pattern = Pattern(@sheet, studio.current.outline)
pub live finished_form = Form(@sheet, 1.0)
pub live folded = Folded(@sheet)
pub live clash = find_clash(@finished_form, studio.current.outline)
pub live close_pair = find_close_pair(@sheet, studio.current.size)
pub live tightest_spans = studio.current.tightest_spans()
