// Each screen is in its own file, which gives its address.
import calls { CallError }
import ./views/comparison
import ./views/entry
import ./views/layout { Layout, NotFound }
import ./views/register

view Elsewhere(_: CallError) at else in Layout { <NotFound/> }
