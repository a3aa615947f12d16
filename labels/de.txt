# German
from = Von
date = Datum
sent = Gesendet
to = An
cc = Cc | Kopie | Kopie (CC)
subject = Betreff
other = Antwort an | Blindkopie | Wichtigkeit | Priorität | Anlage | Anlagen
separator = Weitergeleitete Nachricht | Ursprüngliche Nachricht | Original-Nachricht
separator = Originalnachricht | Anfang der weitergeleiteten Nachricht
reply = Am {date} schrieb {sender}: | {sender} schrieb am {date}:
greeting = Sehr | Liebe | Lieber | Hallo | Guten
closing = Mit freundlichen Grüßen | Freundliche Grüße | Viele Grüße | Beste Grüße
closing = Herzliche Grüße | Liebe Grüße | Gruß | MfG

january = Januar | Jänner | Jan
february = Februar | Feb
march = März | Mär | Mrz
april = April | Apr
may = Mai
june = Juni | Jun
july = Juli | Jul
august = August | Aug
september = September | Sep | Sept
october = Oktober | Okt
november = November | Nov
december = Dezember | Dez

date-word = Montag | Dienstag | Mittwoch | Donnerstag | Freitag | Samstag | Sonnabend | Sonntag
date-word = Mo | Di | Mi | Do | Fr | Sa | So | Mon | Die | Mit | Don | Fre | Sam | Son
date-word = um | am | den | dem | der | Uhr

date-order = day-first
zone = MEZ +0100 | MESZ +0200
