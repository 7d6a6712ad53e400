// Tells each packer, once, of each only hope that's in their reach.
part of game

fn Game.send_new_alerts(edit self, edit tx: Tx) {
  alerts = station_view.alerts(@line, @board)
  for alert in alerts {
    if not @alerts.has(alert) { @guests.tell_news(edit tx, alert.guest, alert.text) }
  }

  @alerts = alerts
}
