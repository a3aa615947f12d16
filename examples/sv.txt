# Swedish, as an example of a list for --labels.
from = Från
date = Datum
sent = Skickat
to = Till
cc = Kopia
subject = Ämne
separator = Vidarebefordrat meddelande | Ursprungligt meddelande
reply = Den {date} skrev {sender}:
greeting = Hej
closing = Med vänliga hälsningar | Mvh

# The other months are spelled as in a built-in language.
march = mars
may = maj
august = augusti

date-word = måndag | tisdag | onsdag | torsdag | fredag | lördag | söndag
date-word = mån | tis | ons | tor | tors | fre | lör | sön | den | kl.

date-order = year-first
