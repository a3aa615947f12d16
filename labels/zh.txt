# Chinese
from = 发件人 | 寄件者 | 寄件人
date = 日期 | 时间
sent = 发送时间 | 寄件日期
to = 收件人 | 收件者
cc = 抄送 | 副本
subject = 主题 | 主旨
other = 重要性 | 附件
separator = 转发的邮件 | 转发邮件 | 原始邮件 | 邮件原件 | 轉寄的郵件 | 原始郵件
reply = {sender} 于{date}写道： | 在 {date} {sender} 写道：
closing = 此致 | 此致敬礼 | 顺祝商祺 | 祝好 | 谢谢

date-word = 星期一 | 星期二 | 星期三 | 星期四 | 星期五 | 星期六 | 星期日 | 星期天
date-word = 周一 | 周二 | 周三 | 周四 | 周五 | 周六 | 周日
date-word = 週一 | 週二 | 週三 | 週四 | 週五 | 週六 | 週日
date-word = 一 | 二 | 三 | 四 | 五 | 六 | 日 | 于 | 於 | 号 | 號

date-order = year-first
am = 上午 | 凌晨 | 早上 | 清晨
pm = 下午 | 傍晚
noon = 中午
night = 晚上
