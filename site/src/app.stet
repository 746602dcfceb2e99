// Draw any little figure, and the page searches a fixed, invented sky for the stars that make it
// best.
import router
import widgets/toasts { ToastList }
import widgets/tooltips { Tooltips }
import ./views/atlas_screen { AtlasScreen }
import ./views/night_screen { NightScreen }

// The screens differ only in their query, so any host that serves files can serve both.
view Page() {
  if router.query("view") == "chart" { <AtlasScreen/> } else { <NightScreen/> }
  <Tooltips/>
  <ToastList/>
}
