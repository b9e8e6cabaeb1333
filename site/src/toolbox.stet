// The tools, in the order that someone would first use them.
import icons { Icon }
import ./hand
import ./keys
import ./opener { FileButtons, ReportNotice }
import ./tools { Tool }

table icon_of(tool: Tool) -> icons.Drawing {
  :box      => icons.square
  :oval     => icons.circle
  :freehand => icons.lasso
  :line     => icons.spline
  :ring     => icons.circle_dot
  :erase    => icons.eraser
  :feed     => icons.sprout
  :fix      => icons.snowflake
  :wash     => icons.droplets
}

pub view Toolbox() {
  <section class="toolbox panel" aria-label="Tools">
    <div class="beginning">
      <button on.click={hand.swap_sheet(:blank)}><Icon name={icons.file}/>"Blank sheet"</button>
      <button class="icon" aria-label="Help" data-tip="Help" on.click={keys.show_help(true)}>
        <Icon name={icons.circle_question_mark}/>
      </button>
      <FileButtons/>
      <ReportNotice/>
    </div>
    <ToolGroup title="1 · Draw a parcel" tools={[:box, :oval, :freehand]}/>
    <ToolGroup title="2 · Put a line in it" tools={[:line, :ring, :erase]}/>
    <ToolGroup title="3 · Tend it" tools={[:feed, :fix, :wash]}/>
    <p class="hint"><strong>"{hand.tool.label}. "</strong>{hand.tool.hint}</p>
    if hand.tool.brush() is not none { <BrushWidth/> }
  </section>
}

view ToolGroup(title: Str, tools: [Tool]) {
  <fieldset>
    <legend>{title}</legend>
    <div class="tiles">
      for tool in tools {
        <button
          aria-pressed={tool == hand.tool}
          aria-keyshortcuts={tool.key}
          data-tip={tool.label}
          data-tip-keys={tool.key.upper_ascii()}
          on.click={hand.choose(tool)}
        >
          <Icon name={icon_of(tool)}/>
          {tool.label}
        </button>
      }
    </div>
  </fieldset>
}

view BrushWidth() {
  <label class="slider">
    <span>"Brush width"</span>
    <output id="brush-width">"{hand.brush_width} mm"</output>
    <input
      type="range"
      aria-label="Brush width"
      min="4"
      max="60"
      step="2"
      value={hand.brush_width}
      on.input={hand.set_brush_width(value)}
    />
  </label>
}
