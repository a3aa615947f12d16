# Chinese
from = 发件人 | 寄件者 | 寄件人
date = 日期 | 时间
sent = 发送时间 | 寄件日期
to = 收件人 | 收件者
cc = 抄送 | 副本
subject = 主题 | 主旨
other = 重要性 | 附件
separator = 转发的邮件 | 转发邮件 | 原始邮件 | 邮件原件 | 轉寄的郵件 | 原始郵件
reply = {sender} 于{date}写道： | 在 {date} {sender} 写道：
closing = 此致 | 此致敬礼 | 顺祝商祺 | 祝好 | 谢谢

date-order = year-first
am = 上午 | 凌晨 | 早上
pm = 下午 | 中午 | 晚上
