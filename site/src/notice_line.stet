// A zipper's last order date, or the date that it's available from.
import icons { Icon }
import ../../share/offer { Notice }

pub view NoticeLine(notice: Notice) {
  <span class="notice" class.warning={notice is :last_order(_)}>
    <Icon name={icons.calendar_clock}/>{notice.words()}
  </span>
}
