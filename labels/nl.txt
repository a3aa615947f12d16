# Dutch
from = Van
date = Datum
sent = Verzonden
to = Aan
cc = Cc | Kopie
subject = Onderwerp
other = Antwoord aan | Urgentie | Bijlage | Bijlagen
separator = Doorgestuurd bericht | Oorspronkelijk bericht | Begin doorgestuurd bericht
reply = Op {date} schreef {sender}: | Op {date} heeft {sender} het volgende geschreven:
greeting = Beste | Geachte | Hallo
closing = Met vriendelijke groet | Met vriendelijke groeten | Groeten | Hoogachtend

january = januari | jan
february = februari | feb
march = maart | mrt
april = april | apr
may = mei
june = juni | jun
july = juli | jul
august = augustus | aug
september = september | sep
october = oktober | okt
november = november | nov
december = december | dec

date-word = maandag | dinsdag | woensdag | donderdag | vrijdag | zaterdag | zondag
date-word = ma | di | wo | do | vr | za | zo
date-word = op | om | uur

date-order = day-first
