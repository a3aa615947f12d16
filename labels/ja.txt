# Japanese
from = 差出人 | 送信者
date = 日付 | 日時
sent = 送信日時
to = 宛先
cc = Cc
subject = 件名
other = 返信先 | 重要度 | 添付ファイル
separator = 転送メッセージ | 転送されたメッセージ | 元のメッセージ
reply = {date} {sender}のメール:
closing = よろしくお願いいたします | よろしくお願いします | 敬具

date-word = 月曜日 | 火曜日 | 水曜日 | 木曜日 | 金曜日 | 土曜日 | 日曜日
date-word = 月 | 火 | 水 | 木 | 金 | 土 | 日

date-order = year-first
am = 午前
pm = 午後
