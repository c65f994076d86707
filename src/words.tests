test narration {
  :fixture(:jar), :hands(:ana)   => "Ana reached into the sesame jar."
  :fixture(:ladle), :hands(:ben) => "Ben picked it up from the ladle."
  :hands(:ben), :fixture(:tongs) => "Ben left it on the tongs."
  :hands(:kit), :hands(:you)     => "Kit brushed against your hands."
  :fixture(:top_pan), :plate     => "It went from the top pan onto the plate."
  :hands(:you), :plate           => "It went from your hands onto the plate."
  :plate, :hands(:you)           => "It went from the plate onto your hands."
  :plate, :fixture(:tongs)       => "It went from the plate onto the tongs."
}
