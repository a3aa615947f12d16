# Russian
from = От | От кого | Отправитель
date = Дата
sent = Отправлено
to = Кому
cc = Копия
subject = Тема
other = Важность | Вложения
separator = Пересылаемое сообщение | Исходное сообщение | Начало переадресованного сообщения
reply = {date} {sender} пишет: | {date} {sender} написал(а):
greeting = Здравствуйте | Уважаемый | Уважаемая | Добрый
closing = С уважением | С наилучшими пожеланиями | Спасибо

january = января | янв
february = февраля | февр | фев
march = марта | мар
april = апреля | апр
may = мая
june = июня | июн
july = июля | июл
august = августа | авг
september = сентября | сент | сен
october = октября | окт
november = ноября | нояб | ноя
december = декабря | дек

date-word = понедельник | вторник | среда | четверг | пятница | суббота | воскресенье
date-word = среду | пятницу | субботу | во
date-word = пн | вт | ср | чт | пт | сб | вс | пнд | втр | срд | чтв | птн | сбт | вск
date-word = в | г. | года

date-order = day-first
